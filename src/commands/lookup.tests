import server/scenarios { CommandResult, run_command, write_file }
import /src/image
import /src/main {
  build_image, constant_table, range_warning, refusal, with_humid_image, with_tool,
}
import /src/samples { Sensor, Sketch, sketch_inputs }

test "lookup prints an action for each line of readings" with scenarios {
  log = "equipment, temperature\r\nheating,17.2\nidle, 17.2\nheating,16\nidle,19"
  with_tool(() => {
    expect run_command("lookup image", input: log) == CommandResult {
      stdout: "high\nlow\noff\noff\n",
      stderr: range_warning(4, "temperature", "16"),
    }
  })
}

test "lookup stops at a line that it can't read" with scenarios {
  start = "temperature,equipment\n17,idle\n"
  with_tool(() => {
    expect run_command("lookup image", input: "temperature\n17")
      == refusal(1, "line 1: there's no reading for equipment")
    expect run_command("lookup image", input: start + each("17", "\n", "17,idle,low"))
      == CommandResult { ..refusal(1, "line 3: expected 2 cells"), stdout: "low\n" }
    expect run_command("lookup image", input: start + ",idle").stderr
      == "safetable: line 3: temperature has to be a number, but is ''\n"
    expect run_command("lookup image", input: [0xff]) == refusal(1, "line 1: the line isn't UTF-8")
  })
}

test "lookup refuses a damaged image" with scenarios {
  with_tool(() => {
    write_file("image", "SAFE\u{1}not the rest of an image")
    expect run_command("lookup image", input: "trend\n0\n")
      == refusal(1, "can't use the image: it's damaged: its checksum is wrong")
  })
}

test "a log needs columns only for the tested inputs" with scenarios {
  log = "equipment,humidity,temperature\nidle,nan,17\nheating,,17.9\nheating,50,17\nidle,1e3,18\n"
  with_humid_image(() => {
    expect run_command("lookup image", input: log)
      == CommandResult { stdout: "low\nhigh\nhigh\noff\n" }
    expect run_command("lookup image", input: "fan,temperature\nslow,18\n")
      == refusal(1, "line 1: there's no reading for equipment")
  })
}

test "each line of a log needs as many cells as the first" with scenarios {
  log = "temperature,equipment,humidity\n17,idle,\n{each("17,idle", "17,idle,40,slow")}\n"
  with_humid_image(() => {
    expect run_command("lookup image", input: log)
      == CommandResult { ..refusal(1, "line 3: expected 3 cells"), stdout: "low\n" }
  })
}

test "a log names at least one input, and none twice, even if no node tests any" with scenarios {
  with_tool(() => {
    build_image(constant_table)
    expect run_command("lookup image", input: "mode\nheat\n\n")
      == CommandResult { stdout: "low\nlow\n" }
    expect run_command("lookup image", input: "\n\n")
      == refusal(1, "line 1: the image has no input named ''")
    expect run_command("lookup image", input: "mode,mode\n,\n")
      == refusal(1, "line 1: there are two readings for mode")
    expect run_command("explain image mode= mode=") == refusal(1, "there are two readings for mode")
    expect run_command("explain image fan=") == refusal(1, "the image has no input named 'fan'")
  })
}

test "bytes that aren't UTF-8 in a log are an error just if a node tests their input"
    with scenarios {
  noise: List<u8> = each([0xff], [0xe2, 0x82])
  head = "humidity,temperature,fan,equipment\n"
  log = concat([head, noise, ",17,", noise, ",idle\n", noise, ",18,slow,", noise])
  message = "line 3: the line isn't UTF-8 in its reading for equipment"
  with_humid_image(() => {
    expect run_command("lookup image", input: log)
      == CommandResult { ..refusal(1, message), stdout: "low\n" }
  })
}

test "lookup warns the first time that an input's reading calls for the fallback" with scenarios {
  (lines, actions, warnings) = each(
    (
      "17,nan,,idle\n18,40,slow,idle\n17,40,nan,idle\n17,40,nan,heating\n17,50,fast,heating\n",
      "low\noff\noff\noff\nhigh\n",
      range_warning(4, "fan", "nan"),
    ),
    (
      "17,40,slow,idle\n17,-999,slow,heating\n17,-999,slow,hea",
      "low\noff\noff\n",
      range_warning(3, "humidity", "-999") + range_warning(4, "equipment", "hea"),
    ),
    ("17,40,slow,NULL\n", "off\n", range_warning(2, "equipment", "NULL")),
  )

  with_humid_image(() => {
    expect run_command("lookup image", input: "temperature,humidity,fan,equipment\n" + lines)
      == CommandResult { stdout: actions, stderr: warnings }
  })
}

test "on any image and log, each input is warned of at the first answered line that it's outside on" (
  sketch: Sketch,
  picks: [[u8; 4]?; 4],
  log: [[Sensor; 3]?; 6],
) with scenarios {
  policy = sketch.random_policy(picks.filter_map(pick => pick))
  states = sketch.states()
  lines = log.filter_map(sensors => sensors)
  var text = "mode,trend,hour\n", warnings = "", warned = Set<Int>()
  var answered = 0
  for at, sensors in lines {
    good = states[at % states.size].readings()
    text.add([2, 0, 1].map(i => sensors[i].reading(good[i]) else "").join(",") + "\n")
    is_refused = policy.nodes.any(node => sensors[node.input] is :absent | :empty | :garbled)
    if is_refused or answered < at { continue }

    answered += 1
    for i, sensor in sensors {
      if sensor is :out_of_range and not warned.has(i) {
        warned.add(i)
        warnings.add(range_warning(at + 2, sketch_inputs[i], "99"))
      }
    }
  }

  with_tool(() => {
    write_file("image", image.encode(policy))
    result = run_command("lookup image", input: text)
    expect result.stdout.lines().size == answered
    if answered == lines.size {
      expect result.stderr == warnings and result.exit_code == 0
    } else {
      expect result.stderr.starts_with("{warnings}safetable: line {answered + 2}: ")
      expect result.stderr.lines().size == warned.size + 1 and result.exit_code == 1
    }
  })
}
