// What `explain` and `lookup` both do with a reading that's borderline, out of range or lost.

import shlex
import server/scenarios { CommandResult, run_command, write_file }
import /src/image
import /src/main { build_image, range_warning, refusal, with_humid_image, with_tool }
import /src/samples { Sensor, Sketch, sketch_inputs, small_head }

test "a reading a hair to either side of a negative step or end is told apart" with scenarios {
  table_text = """
    input trend -1..-0.25 step 0.25
    actions a b c d safe
    fallback safe
    trend,actions
    -1,a
    -.75,b
    -.5,c
    -.25,d
    """
  (reading, action) = each(
    ("-1.0000000000000000000001", "safe"),
    ("-1.0000000000000000000000", "a"),
    ("-0.7500000000000000000001", "a"),
    ("-0.7499999999999999999999", "b"),
    ("-0.2500000000000000000001", "c"),
    ("-0.2500000000000000000000", "d"),
    ("-0.2499999999999999999999", "safe"),
    ("-10000000000000000000000", "safe"),
  )

  with_tool(() => {
    build_image(table_text)
    expect run_command("lookup image", input: "trend\n{reading}").stdout == "{action}\n"
    expect run_command("explain image trend={reading}").stdout.starts_with("{action}, ")
  })
}

test "a reading that's out of range gets the fallback, even for an untested input" with scenarios {
  log = "humidity,fan,temperature,equipment\n60.1,slow,17,idle\nnan,nan,17,idle\n60,,17,idle\n"
  with_humid_image(() => {
    stderr = range_warning(2, "humidity", "60.1") + range_warning(3, "fan", "nan")
    expect run_command("lookup image", input: log)
      == CommandResult { stdout: "off\noff\nlow\n", stderr }
    expect run_command("explain image humidity=99 fan= temperature=17 equipment=idle")
      == CommandResult { stdout: "off, the fallback, since humidity isn't from 40 to 60\n" }
  })
}

test "a garbled label is an error, and a label that's only undeclared gets the fallback"
    with scenarios {
  log = "temperature,equipment\n17, heating\n19,idle\n17,Idle\n17,1.0\n17,\"idle\"\n17,idle\n"
  with_tool(() => {
    message = "line 6: equipment has to be a label, but is '\"idle\"'"
    stderr = range_warning(4, "equipment", "Idle") + refusal(1, message).stderr
    expect run_command("lookup image", input: log)
      == CommandResult { exit_code: 1, stdout: "high\noff\noff\noff\n", stderr }
    expect run_command("explain image temperature={each("17", "25")} equipment=")
      == refusal(1, "equipment has to be a label, but is ''")
  })
}

const label_chars: List<Char> = "aI1.-'é\u{a0}\"#=, \t\r\u{1b}\u{202e}".char_list()

type LabelChar = Int where 0 <= it < label_chars.size

fn can_be_declared(label: Str) -> Bool {
  read = samples.read_table(small_head.replace("heating", label) + "17,idle,low") catch _ {
    return false
  }

  read.schema.inputs[1].scale == :labels(["idle", label])
}

test "an unknown label gets the fallback just if a table could declare it" (picks: [LabelChar?; 3])
    with scenarios {
  label = picks.filter_map(at => at).map(at => "{label_chars[at]}").join("")
  temperature = each("17", "25")
  with_tool(() => {
    explained =
      run_command("explain image temperature={temperature} {shlex.join(["equipment={label}"])}")
    if can_be_declared(label) {
      expect explained.exit_code == 0 and explained.stdout.starts_with("off, the fallback")
    } else {
      expect explained.exit_code == 1 and explained.stdout == ""
      expect explained.stderr.starts_with("safetable: equipment has to be a label")
    }

    // In a log, a comma ends the cell, and spaces around the cell are ignored.
    if label.has(',') { return }
    log = "temperature,equipment\n{temperature},{label}\n17,idle\n"
    replayed = run_command("lookup image", input: log)
    if can_be_declared(label.trim()) {
      stderr = (if temperature == "25" { range_warning(2, "temperature", "25") } else { "" })
        + range_warning(2, "equipment", label.trim())
      expect replayed == CommandResult { stdout: "off\nlow\n", stderr }
    } else {
      expect replayed.exit_code == 1 and replayed.stdout == ""
      expect replayed.stderr.starts_with("safetable: line 2: equipment has to be a label")
    }
  })
}

test "a garbled reading for a tested input is an error, even off the lookup's path" with scenarios {
  log = "humidity,temperature,fan,equipment\n,17,\"slow\",heating\nnan,nan,,idle\n40,17,slow,idle\n"
  message = "line 3: temperature has to be a number, but is 'nan'"
  with_humid_image(() => {
    expect run_command("lookup image", input: log)
      == CommandResult { ..refusal(1, message), stdout: "high\n" }
    expect run_command("explain image humidity={each("nan", "99")} temperature=18 fan= equipment=")
      == refusal(1, "equipment has to be a label, but is ''")
  })
}

fn explain_and_look_up(values: [Text?]) -> [CommandResult; 2] {
  given = [2, 0, 1].filter_map(i => values[i].map(value => (sketch_inputs[i], value)))
  arguments = given.map(((name, value)) => "'{name}={value}'").join(" ")
  log = "{given.map(pair => pair.0).join(",")}\n{given.map(pair => pair.1).join(",")}\n"
  [run_command("explain image {arguments}"), run_command("lookup image", input: log)]
}

test "on any image, a lost reading is an error if it's tested, and otherwise changes nothing" (
  sketch: Sketch,
  picks: [[u8; 4]?; 4],
  sensors: [Sensor; 3],
  state_pick: u8,
) with scenarios {
  policy = sketch.random_policy(picks.filter_map(pick => pick))
  states = sketch.states()
  good = states[Int(state_pick) % states.size].readings()
  lost = [0, 1, 2].filter(i => sensors[i] is :absent | :empty | :garbled)
  needed = lost.filter(i => policy.nodes.any(node => node.input == i))
  with_tool(() => {
    write_file("image", image.encode(policy))
    results = explain_and_look_up([0, 1, 2].map(i => sensors[i].reading(good[i])))
    mended = explain_and_look_up(
      [0, 1, 2].map(i => (if lost.has(i) { Sensor.working } else { sensors[i] }).reading(good[i]))
    )

    for command, result in results {
      if command == 1 and sensors.all(sensor => sensor is :absent) {
        expect result == refusal(1, "line 1: the image has no input named ''")
      } else if needed.is_empty() {
        expect result == mended[command] and result.exit_code == 0
        if sensors.has(:out_of_range) { expect result.stdout.starts_with("low") }
      } else {
        named = [0, 1, 2].filter(i => result.stderr.contains(sketch_inputs[i]))
        expect result.exit_code == 1 and result.stdout == ""
        expect named is [input] and needed.has(input)
      }
    }
  })
}
