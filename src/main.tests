// These tests run the real main on a simulated machine.
import shlex
import server/scenarios {
  CommandResult, check_all_or_nothing, check_concurrent, read_file, read_file_bytes, run_command,
  write_file,
}
import ./samples { Sketch, sketch_actions, sketch_inputs, small_head, small_policy }

const rows = "17,idle,high\n17.5,idle,low high\n18,idle,off low\n18.5,idle,off\n"

// The machine starts with a table, and with the image of an unrelated policy.
fn with_tool(scene: fn()) {
  scenarios.run(main, autostart: false, files: [("table", small_head + rows)], () => {
    write_file("image", image.encode(small_policy()))
    scene()
  })
}

fn refusal(exit_code: u8, message: Str) -> CommandResult {
  CommandResult { exit_code, stderr: "safetable: {message}\n" }
}

test "build writes the image, and reports on it" with scenarios {
  report = """
    States:          4 listed, 10 left out
    Graph:           1 node
    Image:           72 bytes
    Longest lookup:  1 test, as for temperature=17.0 equipment=idle
    Untested inputs: equipment

    """
  with_tool(() => {
    expect run_command("build table -o new") == CommandResult { stdout: report }
    expect read_file_bytes("new")?.size == 72

    // A spreadsheet's export has a byte-order mark and CR LF.
    exported = "\u{feff}" + (small_head + rows).replace("\n", "\r\n")
    expect run_command("build - -o piped", input: exported) == CommandResult { stdout: report }
    expect read_file_bytes("piped") == read_file_bytes("new")
  })
}

test "a state with no acceptable action stops the build, and no image is touched" with scenarios {
  with_tool(() => {
    expect run_command("build - -o {each("image", "new")}", input: small_head + rows + "19,idle,")
      == refusal(1, "line 10: no action is acceptable for temperature=19.0 equipment=idle")
    expect read_file_bytes("image") == image.encode(small_policy()) and read_file("new") is none
  })
}

test "build says why it can't read or write" with scenarios {
  with_tool(() => {
    expect run_command("build lost -o new") == refusal(2, "\"lost\": no such file or folder")
    expect run_command("build table -o lost/new")
      == refusal(2, "\"lost/new\": no such file or folder")
    expect run_command("build table -o ./table") == refusal(2, "the image would overwrite a table")
    expect read_file("table") == small_head + rows
    expect run_command("build table").exit_code == 2
  })
}

test "a build never replaces a table, wherever its own comes from" (
  sketch: Sketch,
  has_comments: Bool,
  is_exported: Bool,
  is_counted: Bool,
) with scenarios {
  var lines = samples.counted(sketch.table_text()).lines().map(line => Text(line))
  if not is_counted { lines = copy lines[1..lines.size - 1] }

  // It may start with any of its declarations.
  first = lines.remove(if is_counted { each(0, 1) } else { each(0, 3, 4) })
  lines.insert(0, first)
  var text = (if has_comments { "# Winter, 2027\n\n  " } else { "" }) + lines.join("\n")
  if is_exported { text = "\u{feff}" + text.replace("\n", each("\r\n", "\r")) }

  source = each("kept", "-", "table")
  with_tool(() => {
    write_file("kept", text)
    result = run_command("build {source} -o kept", input: text)
    expect read_file("kept") == text and result.exit_code == 2
  })
}

test "a build replaces an empty file, or an image even if it's damaged" with scenarios {
  good = image.encode(small_policy())
  with_tool(() => {
    write_file("image", good[..each(0, 3, 20, good.size)])
    expect run_command("build table -o image").exit_code == 0
    expect run_command("build table -o new").exit_code == 0
    expect read_file_bytes("image") == read_file_bytes("new")
  })
}

test "whatever fails, the image is the old one or the new one" with scenarios {
  with_tool(() => check_all_or_nothing("build table -o image"))
}

test "two builds of one image act as if one ran after the other" with scenarios {
  with_tool(() => {
    write_file("other", small_head + "17,idle,low")
    check_concurrent("build table -o image", "build other -o image")
  })
}

test "explain shows each test, and how it came out" with scenarios {
  explanation = """
    high, after 3 tests
      temperature < 19.0?  yes, it's 17.75
      equipment is idle?   no, it's heating
      temperature < 18.0?  yes, it's 17.75

    """
  with_tool(() => {
    expect run_command("explain image equipment=heating temperature=17.75")
      == CommandResult { stdout: explanation }
    expect run_command("explain image temperature=19 equipment=idle").stdout
      == "off, after 1 test\n  temperature < 19.0?  no, it's 19\n"
  })
}

test "explain says which reading called for the fallback" with scenarios {
  with_tool(() => {
    expect run_command("explain image equipment=idle temperature={each("16.99", "20.01", "-40")}")
      == CommandResult { stdout: "off, the fallback, since temperature isn't from 17.0 to 20.0\n" }
    expect run_command("explain image equipment=broken temperature=17")
      == CommandResult { stdout: "off, the fallback, since equipment isn't idle or heating\n" }
  })
}

test "explain works on an image that needs no tests" with scenarios {
  with_tool(() => {
    expect run_command("build - -o image", input: small_head + "17,idle,low").exit_code == 0
    expect run_command("explain image temperature=20 equipment=heating")
      == CommandResult { stdout: "low, after 0 tests\n" }
  })
}

test "explain needs an image, and one well-formed reading for each tested input" with scenarios {
  with_tool(() => {
    expect run_command("explain table") == refusal(1, "can't use the image: it isn't an image")
    expect run_command("explain image temperature=17")
      == refusal(1, "there's no reading for equipment")
    expect run_command("explain image 17") == refusal(1, "expected NAME=VALUE, but got '17'")
    expect run_command("explain image hour=7") == refusal(1, "the image has no input named 'hour'")
    expect run_command("explain image equipment=idle equipment=idle")
      == refusal(1, "there are two readings for equipment")
    expect run_command("explain image temperature=warm equipment=idle")
      == refusal(1, "temperature has to be a number, but is 'warm'")
  })
}

test "rules lists the conditions that lead to an action" with scenarios {
  low = """
    temperature < 19.0 and equipment is idle
    18.0 <= temperature < 19.0 and equipment is heating

    """
  with_tool(() => {
    expect run_command("rules image low") == CommandResult { stdout: low }
    expect run_command("rules image off").stdout
      == "temperature >= 19.0\nany reading outside its range\n"
    expect run_command("rules image max") == refusal(1, "the image has no action named 'max'")

    expect run_command("build - -o image", input: small_head + "17,idle,low").exit_code == 0
    expect run_command("rules image low").stdout == "any readings within the ranges\n"
    expect run_command("rules image high") == CommandResult {}
  })
}

test "lookup prints an action for each line of readings" with scenarios {
  log = "equipment, temperature\r\nheating,17.2\nidle, 17.2\nheating,16\nidle,19"
  with_tool(() => {
    expect run_command("lookup image", input: log) == CommandResult {
      stdout: "high\nlow\noff\noff\n",
      stderr: range_warning(4, "temperature", "16"),
    }
  })
}

test "lookup stops at a line that it can't read" with scenarios {
  start = "temperature,equipment\n17,idle\n"
  with_tool(() => {
    expect run_command("lookup image", input: "temperature\n17")
      == refusal(1, "line 1: there's no reading for equipment")
    expect run_command("lookup image", input: start + each("17", "\n", "17,idle,low"))
      == CommandResult { ..refusal(1, "line 3: expected 2 cells"), stdout: "low\n" }
    expect run_command("lookup image", input: start + ",idle").stderr
      == "safetable: line 3: temperature has to be a number, but is ''\n"
    expect run_command("lookup image", input: [0xff]) == refusal(1, "line 1: the line isn't UTF-8")
  })
}

test "any table builds, with its actions inside its ranges and its fallback outside" (
  sketch: Sketch,
) with scenarios {
  listed = sketch.states().filter(state => state.actions != 0)
  outside = ["-1.01,7,mode0", "-1,{sketch.sizes[1] + 6}.01,mode0", "-1,7,mode{sketch.sizes[2]}"]
  lines = ["trend,hour,mode"] + listed.map(state => state.readings().join(",")) + outside
  with_tool(() => {
    expect run_command("build - -o image", input: sketch.table_text()).exit_code == 0
    result = run_command("lookup image", input: lines.join("\n"))
    answers = result.stdout.lines()
    expect answers[listed.size..] == ["low", "low", "low"]
    for i, state in listed {
      expect sketch_actions.find(answers[i]) is some(action) and state.accepts(action)
    }
  })
}

test "rows for one state that share no action stop the build, however they're spelled"
    with scenarios {
  message = "the rows for temperature=17.5 equipment=idle have no acceptable action in common"
  with_tool(() => {
    expect run_command("build - -o image", input: small_head + rows + " +17.50 , idle , off")
      == refusal(1, message)
    expect read_file_bytes("image") == image.encode(small_policy())
  })
}

test "a reading a hair to either side of a negative step or end is told apart" with scenarios {
  table_text = """
    input trend -1..-0.25 step 0.25
    actions a b c d safe
    fallback safe
    trend,actions
    -1,a
    -.75,b
    -.5,c
    -.25,d
    """
  (reading, action) = each(
    ("-1.0000000000000000000001", "safe"),
    ("-1.0000000000000000000000", "a"),
    ("-0.7500000000000000000001", "a"),
    ("-0.7499999999999999999999", "b"),
    ("-0.2500000000000000000001", "c"),
    ("-0.2500000000000000000000", "d"),
    ("-0.2499999999999999999999", "safe"),
    ("-10000000000000000000000", "safe"),
  )

  with_tool(() => {
    expect run_command("build - -o image", input: table_text).exit_code == 0
    expect run_command("lookup image", input: "trend\n{reading}").stdout == "{action}\n"
    expect run_command("explain image trend={reading}").stdout.starts_with("{action}, ")
  })
}

test "a comment doesn't swallow the row after a carriage return" with scenarios {
  text =
    "input t 17..19\nactions off heat\nfallback off\nt,actions\n17,heat\n18,heat # cold\r19,off\n"
  message = "line 6: a carriage return has text after it, but only a line feed ends a line"
  with_tool(() => {
    expect run_command("build - -o {each("image", "new")}", input: text) == refusal(1, message)
    expect read_file_bytes("image") == image.encode(small_policy()) and read_file("new") is none
  })
}

test "a comment doesn't hide that a file with carriage returns for line ends is a table"
    with scenarios {
  text = ("# Winter\n" + small_head + rows).replace("\n", "\r")
  with_tool(() => {
    write_file("kept", text)
    expect run_command("build table -o kept") == refusal(2, "the image would overwrite a table")
    expect read_file("kept") == text
  })
}

table LineEnd | text: Str | is_allowed: Bool {
  lf          | "\n"      | true
  cr_lf       | "\r\n"    | true
  cr_cr_lf    | "\r\r\n"  | true
  cr_space_lf | "\r \t\n" | true
  cr          | "\r"      | false
  cr_space    | "\r "     | false
  lf_cr       | "\n\r"    | false
}

data LineTail { has_comment: Bool, end: LineEnd }

test "whatever its line ends, a table gives the same image or is refused" (
  sketch: Sketch,
  usual: LineTail,
  odd: LineTail,
  odd_pick: u8,
) with scenarios {
  lines = sketch.table_text().lines().map(line => Text(line)) + ["# the end"]
  odd_at = Int(odd_pick) % (lines.size - 1)
  tails = List.filled_by(lines.size, i => if i == odd_at { odd } else { usual })
  var text = ""
  for i, line in lines {
    text.add(line + (if tails[i].has_comment { " # why" } else { "" }) + tails[i].end.text)
  }

  with_tool(() => {
    result = run_command("build - -o image", input: text)
    if tails.find_where(tail => not tail.end.is_allowed) is some(at) {
      line_number = at + 1 + tails[at].end.text.count("\n")
      expect result.exit_code == 1 and result.stdout == ""
      expect result.stderr.starts_with("safetable: line {line_number}: a carriage return ")
      expect read_file_bytes("image") == image.encode(small_policy())
    } else {
      expect result == run_command("build - -o plain", input: sketch.table_text())
      expect result.exit_code == 0 and read_file_bytes("image") == read_file_bytes("plain")
    }
  })
}

test "a garbled label is an error, and a label that's only undeclared gets the fallback"
    with scenarios {
  log = "temperature,equipment\n17, heating\n19,idle\n17,Idle\n17,1.0\n17,\"idle\"\n17,idle\n"
  with_tool(() => {
    message = "line 6: equipment has to be a label, but is '\"idle\"'"
    stderr = range_warning(4, "equipment", "Idle") + refusal(1, message).stderr
    expect run_command("lookup image", input: log)
      == CommandResult { exit_code: 1, stdout: "high\noff\noff\noff\n", stderr }
    expect run_command("explain image temperature={each("17", "25")} equipment=")
      == refusal(1, "equipment has to be a label, but is ''")
  })
}

const label_chars: List<Char> = "aI1.-'é\u{a0}\"#=, \t\r\u{1b}\u{202e}".char_list()

type LabelChar = Int where 0 <= it < label_chars.size

fn can_be_declared(label: Str) -> Bool {
  read = samples.read_table(small_head.replace("heating", label) + "17,idle,low") catch _ {
    return false
  }

  read.schema.inputs[1].scale == :labels(["idle", label])
}

test "an unknown label gets the fallback just if a table could declare it" (picks: [LabelChar?; 3])
    with scenarios {
  label = picks.filter_map(at => at).map(at => "{label_chars[at]}").join("")
  temperature = each("17", "25")
  with_tool(() => {
    explained =
      run_command("explain image temperature={temperature} {shlex.join(["equipment={label}"])}")
    if can_be_declared(label) {
      expect explained.exit_code == 0 and explained.stdout.starts_with("off, the fallback")
    } else {
      expect explained.exit_code == 1 and explained.stdout == ""
      expect explained.stderr.starts_with("safetable: equipment has to be a label")
    }

    // In a log, a comma ends the cell, and spaces around the cell are ignored.
    if label.has(',') { return }
    log = "temperature,equipment\n{temperature},{label}\n17,idle\n"
    replayed = run_command("lookup image", input: log)
    if can_be_declared(label.trim()) {
      stderr = (if temperature == "25" { range_warning(2, "temperature", "25") } else { "" })
        + range_warning(2, "equipment", label.trim())
      expect replayed == CommandResult { stdout: "off\nlow\n", stderr }
    } else {
      expect replayed.exit_code == 1 and replayed.stdout == ""
      expect replayed.stderr.starts_with("safetable: line 2: equipment has to be a label")
    }
  })
}

test "a whole counted table gives the same image and report as it would without the two lines" (
  sketch: Sketch,
) with scenarios {
  with_tool(() => {
    result = run_command("build - -o image", input: samples.counted(sketch.table_text()))
    expect result == run_command("build - -o plain", input: sketch.table_text())
    expect result.exit_code == 0 and read_file_bytes("image") == read_file_bytes("plain")
  })
}

test "a counted table that has lost rows stops the build, and no image is touched" with scenarios {
  (text, message) = each(
    (rows, "the table is cut short: it says 'rows counted', but doesn't end with 'rows N'"),
    (rows + "rows 9\n", "line 11: the closing line says 9, but the number of rows is 4"),
    (rows + "19,id", "line 11: expected 3 cells"),
  )

  with_tool(() => {
    expect run_command(
      "build - -o {each("image", "new")}",
      input: "rows counted\n" + small_head + text,
    ) == refusal(1, message)
    expect read_file_bytes("image") == image.encode(small_policy()) and read_file("new") is none
  })
}

test "a counted table may have repeated states, comments and blank lines" with scenarios {
  text = """
    input temperature 17..19 step 0.5
    input equipment idle heating
    actions off low high
    fallback off
    rows counted
    temperature,equipment,actions
    17,idle,low
    17,heating,high
    17.5,idle,low
    17.5,heating,low high

    # warmer
    18,idle,off low
    18,heating,low
    18.5,idle,off
    18.5,heating,off low
    19,idle,off
    18,idle,low off
    rows 10

    # done

    """
  report = """
    States:          9 listed, 1 left out
    Graph:           3 nodes
    Image:           75 bytes
    Longest lookup:  2 tests, as for temperature=17.0 equipment=idle

    """
  with_tool(() => {
    expect run_command("build - -o image", input: text) == CommandResult { stdout: report }
  })
}

test "a counted table needs no last line end, and isn't overwritten" with scenarios {
  text = "rows counted\r\ninput t 17..19\r\nactions off heat\r\nfallback off\r\nt,actions\r\n"
    + "17,heat\r\r\n18,heat # cold\r\n19,off\r\nrows 3"
  report = """
    States:          3 listed, 0 left out
    Graph:           1 node
    Image:           31 bytes
    Longest lookup:  1 test, as for t=17

    """
  with_tool(() => {
    write_file("kept", text)
    expect run_command("build kept -o image") == CommandResult { stdout: report }
    expect run_command("build kept -o kept") == refusal(2, "the image would overwrite a table")
    expect read_file("kept") == text
  })
}

test "check says whether an image keeps the rows, and writes nothing" with scenarios {
  with_tool(() => {
    expect run_command("build table -o new").exit_code == 0
    expect run_command("check table new") == CommandResult { stdout: "safe\n" }

    // The state is written with the table's places.
    text = small_head.replace("0.5", "0.50") + "17.5,idle,off\n17,heating,low\n19,idle,off"
    expect run_command("check - image", input: text) == CommandResult {
      exit_code: 1,
      stdout: "rows: temperature=17.00 equipment=heating gets high\n",
    }

    expect read_file_bytes("image") == image.encode(small_policy())
  })
}

test "check needs a good table, and an image with its inputs and fallback" with scenarios {
  with_tool(() => {
    expect run_command("check - image", input: small_head)
      == refusal(1, "the table lists no states")
    expect run_command("check table table") == refusal(1, "can't use the image: it isn't an image")
    expect run_command(each("check lost image", "check table lost"))
      == refusal(2, "\"lost\": no such file or folder")
    expect run_command("check - image", input: small_head.replace("back off", "back low") + rows)
      == refusal(1, "the fallback differs: the table has low, but the image has off")
  })
}

test "a file that starts with a ban is never overwritten" with scenarios {
  text = each("", "# Interlocks\n", "# Interlocks\r") + "never off if equipment is heating\n"
  with_tool(() => {
    write_file("kept", text)
    expect run_command("build table -o kept") == refusal(2, "the image would overwrite a table")
    expect read_file("kept") == text
  })
}

test "check gives the first state that breaks the rows, and then each ban" with scenarios {
  text = """
    input temperature 17..20 step 0.5
    input equipment idle heating
    actions boost high low off
    fallback off
    never off if equipment is heating and temperature >= 19.5
    never boost
    never high if 17 <= temperature < 18 and equipment is heating or idle
    temperature,equipment,actions
    20,idle,low
    19,heating,low
    17,idle,boost low
    """
  verdict = """
    rows: temperature=19.0 equipment=heating gets off
    line 5: temperature=19.5 equipment=heating gets off
    line 7: temperature=17.0 equipment=heating gets high

    """
  with_tool(() => {
    expect run_command("check - image", input: text)
      == CommandResult { exit_code: 1, stdout: verdict }
  })
}

// This is examples/small.table, with the bans from line 5 on.
fn small_table(bans: Str) -> Text {
  """
    input temperature 17..19 step 0.5
    input equipment idle heating
    actions off low high
    fallback off
    {bans}
    temperature,equipment,actions
    17,idle,low
    17,heating,high
    17.5,idle,low
    17.5,heating,low high
    18,idle,off low
    18,heating,low
    18.5,idle,off
    18.5,heating,off low
    19,idle,off

    """
}

test "a bad ban, or bans that leave a state no action, stop a build and a check" with scenarios {
  (bans, message) = each(
    (
      "never high if temperature < 17.5",
      "no action is left for temperature=17.0 equipment=heating by the bans that cover it: line 5",
    ),
    (
      "never off if temperature >= 19 and equipment is heating\nnever high if temperature >= 18\n"
        + "never low if temperature >= 19",
      "no action is left for temperature=19.0 equipment=heating by the bans that cover it: "
        + "line 5, line 6, line 7",
    ),
    (
      "never high if temperature >= 18.2",
      "line 5: '18.2' isn't one of the declared values of temperature",
    ),
  )

  command = each("build - -o image", "build - -o new", "check - image")
  with_tool(() => {
    expect run_command(command, input: small_table(bans)) == refusal(1, message)
    expect read_file_bytes("image") == image.encode(small_policy()) and read_file("new") is none
  })
}

fn fallback_warning(line_number: Int) -> Text {
  "safetable: warning: line {line_number}: off is the fallback, "
    + "so a reading outside the ranges still gets it\n"
}

test "an image that's built with bans keeps them, and passes its check" with scenarios {
  text = "never off if equipment is heating # no sudden stop\n"
    + small_table("rows counted\nnever high if temperature >= 18")
    + "rows 9\n"
  report = """
    States:          9 listed, 1 left out
    Graph:           3 nodes
    Image:           75 bytes
    Longest lookup:  2 tests, as for temperature=17.0 equipment=idle

    """
  log = "temperature,equipment\n18.5,heating\n18.7,heating\n19,heating\n19,idle\n19.1,heating\n"
  other = """
    input temperature 17..19 step 0.5
    input equipment idle heating
    actions boost high low off
    fallback off
    never low if equipment is heating and temperature >= 19
    never boost
    never high if 17 <= temperature < 18 and equipment is heating or idle
    temperature,equipment,actions
    19,idle,low
    18.5,idle,low
    18,heating,low
    17,idle,boost low
    """
  verdict = """
    rows: temperature=18.5 equipment=idle gets off
    line 5: temperature=19.0 equipment=heating gets low
    line 7: temperature=17.0 equipment=heating gets high

    """
  with_tool(() => {
    write_file("table", text)
    expect run_command("build table -o image")
      == CommandResult { stdout: report, stderr: fallback_warning(1) }
    expect run_command("lookup image", input: log) == CommandResult {
      stdout: "low\nlow\nlow\noff\noff\n",
      stderr: range_warning(6, "temperature", "19.1"),
    }

    expect run_command("check table image") == CommandResult { stdout: "safe\n" }
    expect run_command("check - image", input: other)
      == CommandResult { exit_code: 1, stdout: verdict }
  })
}

test "a build warns of each ban on the fallback, but only if it succeeds" with scenarios {
  ban = "never off if temperature < 18"
  text = small_table("{ban}\nnever high if temperature >= 18\n{ban}")
  with_tool(() => {
    expect run_command("build - -o image", input: text).stderr
      == fallback_warning(5) + fallback_warning(7)
    expect run_command("build - -o lost/new", input: text)
      == refusal(2, "\"lost/new\": no such file or folder")
  })
}

test "a ban on one of 40 inputs takes one test" with scenarios {
  names = List.filled_by(40, i => "s{i + 1}")
  text = names.map(name => "input {name} 0..1\n").join("")
    + "actions off heat\nfallback off\nnever heat if s40 >= 1\n"
    + "{names.join(",")},actions\n{"0,".repeat(40)}heat\n"
  report = """
    States:          1 listed, 1,099,511,627,775 left out
    Graph:           1 node
    Image:           376 bytes
    Longest lookup:  1 test, as for {names.map(name => "{name}=0").join(" ")}
    Untested inputs: {names[..39].join(", ")}

    """
  with_tool(() => {
    expect run_command("build - -o image", input: text) == CommandResult { stdout: report }
    expect run_command("check - image", input: text) == CommandResult { stdout: "safe\n" }
  })
}

// Neither the humidity nor the fan makes a difference.
fn humid_table() -> Text {
  var text = """
    input humidity 40..60 step 20
    input temperature 17..18
    input fan slow fast
    input equipment idle heating
    actions off low high
    fallback off
    humidity,temperature,fan,equipment,actions

    """
  for humidity in [40, 60] {
    for (temperature, idle, heating) in [(17, "low", "high"), (18, "off", "off")] {
      for fan in ["slow", "fast"] {
        text.add("{humidity},{temperature},{fan},idle,{idle}\n")
        text.add("{humidity},{temperature},{fan},heating,{heating}\n")
      }
    }
  }

  text
}

const constant_table = """
  input temperature 17..18
  input mode heat
  actions off low
  fallback off
  temperature,mode,actions
  17,heat,low
  18,heat,off low

  """

test "the report ends with the inputs that no node tests" with scenarios {
  humid_report = """
    States:          16 listed, 0 left out
    Graph:           2 nodes
    Image:           101 bytes
    Longest lookup:  2 tests, as for humidity=40 temperature=17 fan=slow equipment=idle
    Untested inputs: humidity, fan

    """
  constant_report = """
    States:          2 listed, 0 left out
    Graph:           0 nodes
    Image:           51 bytes
    Longest lookup:  0 tests, as for temperature=17 mode=heat
    Untested inputs: temperature, mode

    """
  (text, report) = each((humid_table(), humid_report), (constant_table, constant_report))
  with_tool(() => {
    expect run_command("build - -o image", input: text) == CommandResult { stdout: report }
  })
}

test "any table's report names just the inputs that its saved image never tests" (sketch: Sketch)
    with scenarios {
  with_tool(() => {
    report = run_command("build - -o image", input: sketch.table_text()).stdout
    nodes = image.decode(read_file_bytes("image") else panic("it was built")).nodes
    names = [0, 1, 2].filter(i => nodes.all(node => node.input != i)).map(i => sketch_inputs[i])
    expect report.lines()[4..].join("\n")
      == if names.is_empty() { "" } else { "Untested inputs: {names.join(", ")}" }
  })
}

// The image tests the temperature and the equipment, but not the humidity or the fan.
fn with_humid_image(scene: fn()) {
  with_tool(() => {
    expect run_command("build - -o image", input: humid_table()).exit_code == 0
    scene()
  })
}

const humid_explanation = """
  high, after 2 tests
    temperature < 18?   yes, it's 17.5
    equipment is idle?  no, it's heating

  """

test "a garbled reading for an untested input gives just what a good one would" with scenarios {
  untested = "humidity={each("50", "", "nan", "1e3")} fan={each("fast", "", "a=b")}"
  with_humid_image(() => {
    expect run_command("explain image {untested} equipment=heating temperature=17.5")
      == CommandResult { stdout: humid_explanation }
    expect run_command("explain image {untested} equipment=heating temperature=19")
      == CommandResult { stdout: "off, the fallback, since temperature isn't from 17 to 18\n" }
  })
}

test "a garbled reading for a tested input is an error, even off the lookup's path" with scenarios {
  log = "humidity,temperature,fan,equipment\n,17,\"slow\",heating\nnan,nan,,idle\n40,17,slow,idle\n"
  message = "line 3: temperature has to be a number, but is 'nan'"
  with_humid_image(() => {
    expect run_command("lookup image", input: log)
      == CommandResult { ..refusal(1, message), stdout: "high\n" }
    expect run_command("explain image humidity={each("nan", "99")} temperature=18 fan= equipment=")
      == refusal(1, "equipment has to be a label, but is ''")
  })
}

test "a reading that's out of range gets the fallback, even for an untested input" with scenarios {
  log = "humidity,fan,temperature,equipment\n60.1,slow,17,idle\nnan,nan,17,idle\n60,,17,idle\n"
  with_humid_image(() => {
    stderr = range_warning(2, "humidity", "60.1") + range_warning(3, "fan", "nan")
    expect run_command("lookup image", input: log)
      == CommandResult { stdout: "off\noff\nlow\n", stderr }
    expect run_command("explain image humidity=99 fan= temperature=17 equipment=idle")
      == CommandResult { stdout: "off, the fallback, since humidity isn't from 40 to 60\n" }
  })
}

test "explain needs readings only for the tested inputs" with scenarios {
  with_humid_image(() => {
    expect run_command("explain image equipment=heating {each("", "fan=")} temperature=17.5")
      == CommandResult { stdout: humid_explanation }
    expect run_command("explain image temperature=18")
      == refusal(1, "there's no reading for equipment")
    expect run_command("explain image") == refusal(1, "there's no reading for temperature")

    expect run_command("build - -o image", input: constant_table).exit_code == 0
    expect run_command("explain image") == CommandResult { stdout: "low, after 0 tests\n" }
  })
}

test "a log needs columns only for the tested inputs" with scenarios {
  log = "equipment,humidity,temperature\nidle,nan,17\nheating,,17.9\nheating,50,17\nidle,1e3,18\n"
  with_humid_image(() => {
    expect run_command("lookup image", input: log)
      == CommandResult { stdout: "low\nhigh\nhigh\noff\n" }
    expect run_command("lookup image", input: "fan,temperature\nslow,18\n")
      == refusal(1, "line 1: there's no reading for equipment")
  })
}

test "each line of a log needs as many cells as the first" with scenarios {
  log = "temperature,equipment,humidity\n17,idle,\n{each("17,idle", "17,idle,40,slow")}\n"
  with_humid_image(() => {
    expect run_command("lookup image", input: log)
      == CommandResult { ..refusal(1, "line 3: expected 3 cells"), stdout: "low\n" }
  })
}

test "a log names at least one input, and none twice, even if no node tests any" with scenarios {
  with_tool(() => {
    expect run_command("build - -o image", input: constant_table).exit_code == 0
    expect run_command("lookup image", input: "mode\nheat\n\n")
      == CommandResult { stdout: "low\nlow\n" }
    expect run_command("lookup image", input: "\n\n")
      == refusal(1, "line 1: the image has no input named ''")
    expect run_command("lookup image", input: "mode,mode\n,\n")
      == refusal(1, "line 1: there are two readings for mode")
    expect run_command("explain image mode= mode=") == refusal(1, "there are two readings for mode")
    expect run_command("explain image fan=") == refusal(1, "the image has no input named 'fan'")
  })
}

test "bytes that aren't UTF-8 in a log are an error just if a node tests their input"
    with scenarios {
  noise: List<u8> = each([0xff], [0xe2, 0x82])
  head = "humidity,temperature,fan,equipment\n"
  log = concat([head, noise, ",17,", noise, ",idle\n", noise, ",18,slow,", noise])
  message = "line 3: the line isn't UTF-8 in its reading for equipment"
  with_humid_image(() => {
    expect run_command("lookup image", input: log)
      == CommandResult { ..refusal(1, message), stdout: "low\n" }
  })
}

type Sensor = working | absent | empty | garbled | out_of_range

// Returns none if it's left out.
fn Sensor.reading(self, good: Str) -> Text? {
  match self {
    :working => good
    :absent => none
    :empty => ""
    :garbled => "{good}#"
    :out_of_range => "99"
  }
}

fn explain_and_look_up(values: [Text?]) -> [CommandResult; 2] {
  given = [2, 0, 1].filter_map(i => values[i].map(value => (sketch_inputs[i], value)))
  arguments = given.map(((name, value)) => "'{name}={value}'").join(" ")
  log = "{given.map(pair => pair.0).join(",")}\n{given.map(pair => pair.1).join(",")}\n"
  [run_command("explain image {arguments}"), run_command("lookup image", input: log)]
}

test "on any image, a lost reading is an error if it's tested, and otherwise changes nothing" (
  sketch: Sketch,
  picks: [[u8; 4]?; 4],
  sensors: [Sensor; 3],
  state_pick: u8,
) with scenarios {
  policy = sketch.random_policy(picks.filter_map(pick => pick))
  states = sketch.states()
  good = states[Int(state_pick) % states.size].readings()
  lost = [0, 1, 2].filter(i => sensors[i] is :absent | :empty | :garbled)
  needed = lost.filter(i => policy.nodes.any(node => node.input == i))
  with_tool(() => {
    write_file("image", image.encode(policy))
    results = explain_and_look_up([0, 1, 2].map(i => sensors[i].reading(good[i])))
    mended = explain_and_look_up(
      [0, 1, 2].map(i => (if lost.has(i) { Sensor.working } else { sensors[i] }).reading(good[i]))
    )

    for command, result in results {
      if command == 1 and sensors.all(sensor => sensor is :absent) {
        expect result == refusal(1, "line 1: the image has no input named ''")
      } else if needed.is_empty() {
        expect result == mended[command] and result.exit_code == 0
        if sensors.has(:out_of_range) { expect result.stdout.starts_with("low") }
      } else {
        named = [0, 1, 2].filter(i => result.stderr.contains(sketch_inputs[i]))
        expect result.exit_code == 1 and result.stdout == ""
        expect named is [input] and needed.has(input)
      }
    }
  })
}

fn range_warning(line_number: Int, input: Str, reading: Str) -> Text {
  "safetable: warning: line {line_number}: {input}={reading} is out of range, "
    + "so the fallback was given\n"
}

test "lookup warns the first time that an input's reading calls for the fallback" with scenarios {
  (lines, actions, warnings) = each(
    (
      "17,nan,,idle\n18,40,slow,idle\n17,40,nan,idle\n17,40,nan,heating\n17,50,fast,heating\n",
      "low\noff\noff\noff\nhigh\n",
      range_warning(4, "fan", "nan"),
    ),
    (
      "17,40,slow,idle\n17,-999,slow,heating\n17,-999,slow,hea",
      "low\noff\noff\n",
      range_warning(3, "humidity", "-999") + range_warning(4, "equipment", "hea"),
    ),
    ("17,40,slow,NULL\n", "off\n", range_warning(2, "equipment", "NULL")),
  )

  with_humid_image(() => {
    expect run_command("lookup image", input: "temperature,humidity,fan,equipment\n" + lines)
      == CommandResult { stdout: actions, stderr: warnings }
  })
}

test "on any image and log, each input is warned of at the first answered line that it's outside on" (
  sketch: Sketch,
  picks: [[u8; 4]?; 4],
  log: [[Sensor; 3]?; 6],
) with scenarios {
  policy = sketch.random_policy(picks.filter_map(pick => pick))
  states = sketch.states()
  lines = log.filter_map(sensors => sensors)
  var text = "mode,trend,hour\n", warnings = "", warned = Set<Int>()
  var answered = 0
  for at, sensors in lines {
    good = states[at % states.size].readings()
    text.add([2, 0, 1].map(i => sensors[i].reading(good[i]) else "").join(",") + "\n")
    is_refused = policy.nodes.any(node => sensors[node.input] is :absent | :empty | :garbled)
    if is_refused or answered < at { continue }

    answered += 1
    for i, sensor in sensors {
      if sensor is :out_of_range and not warned.has(i) {
        warned.add(i)
        warnings.add(range_warning(at + 2, sketch_inputs[i], "99"))
      }
    }
  }

  with_tool(() => {
    write_file("image", image.encode(policy))
    result = run_command("lookup image", input: text)
    expect result.stdout.lines().size == answered
    if answered == lines.size {
      expect result.stderr == warnings and result.exit_code == 0
    } else {
      expect result.stderr.starts_with("{warnings}safetable: line {answered + 2}: ")
      expect result.stderr.lines().size == warned.size + 1 and result.exit_code == 1
    }
  })
}
