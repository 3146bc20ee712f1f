// What a build reports, and which tables it refuses.

import server/scenarios { CommandResult, read_file_bytes, run_command, write_file }
import /src/image
import /src/main {
  build_image, constant_table, guarded_table, humid_table, is_no_image_touched, range_warning,
  refusal, rows, small_report, small_table, trend_table, with_tool,
}
import /src/samples { Sketch, sketch_actions, sketch_inputs, small_head, small_policy }

fn fallback_warning(line_number: Int) -> Text {
  "safetable: warning: line {line_number}: off is the fallback, "
    + "so a reading outside the ranges still gets it\n"
}

test "build writes the image, and reports on it" with scenarios {
  report = """
    States:          4 listed, 10 left out
    Graph:           1 node
    Image:           72 bytes
    Longest lookup:  1 test, as for temperature=17.0 equipment=idle
    Untested inputs: equipment

    """
  with_tool(() => {
    expect run_command("build table -o new") == CommandResult { stdout: report }
    expect read_file_bytes("new")?.size == 72

    // A spreadsheet's export has a byte-order mark and CR LF.
    exported = "\u{feff}" + (small_head + rows).replace("\n", "\r\n")
    expect run_command("build - -o piped", input: exported) == CommandResult { stdout: report }
    expect read_file_bytes("piped") == read_file_bytes("new")
  })
}

test "a report counts a repeated state once" with scenarios {
  report = """
    States:          15 listed, 1 left out
    Graph:           4 nodes
    Image:           71 bytes
    Longest lookup:  4 tests, as for trend=-1.0 mode=away

    """
  with_tool(() => {
    expect run_command("build - -o image", input: trend_table) == CommandResult { stdout: report }
  })
}

test "any table builds, with its actions inside its ranges and its fallback outside" (
  sketch: Sketch,
) with scenarios {
  listed = sketch.states().filter(state => state.actions != 0)
  outside = ["-1.01,7,mode0", "-1,{sketch.sizes[1] + 6}.01,mode0", "-1,7,mode{sketch.sizes[2]}"]
  lines = ["trend,hour,mode"] + listed.map(state => state.readings().join(",")) + outside
  with_tool(() => {
    build_image(sketch.table_text())
    result = run_command("lookup image", input: lines.join("\n"))
    answers = result.stdout.lines()
    expect answers[listed.size..] == ["low", "low", "low"]
    for i, state in listed {
      expect sketch_actions.find(answers[i]) is some(action) and state.accepts(action)
    }
  })
}

test "the report ends with the inputs that no node tests" with scenarios {
  humid_report = """
    States:          16 listed, 0 left out
    Graph:           2 nodes
    Image:           101 bytes
    Longest lookup:  2 tests, as for humidity=40 temperature=17 fan=slow equipment=idle
    Untested inputs: humidity, fan

    """
  constant_report = """
    States:          2 listed, 0 left out
    Graph:           0 nodes
    Image:           51 bytes
    Longest lookup:  0 tests, as for temperature=17 mode=heat
    Untested inputs: temperature, mode

    """
  (text, report) = each((humid_table(), humid_report), (constant_table, constant_report))
  with_tool(() => {
    expect run_command("build - -o image", input: text) == CommandResult { stdout: report }
  })
}

test "any table's report names just the inputs that its saved image never tests" (sketch: Sketch)
    with scenarios {
  with_tool(() => {
    report = run_command("build - -o image", input: sketch.table_text()).stdout
    nodes = image.decode(read_file_bytes("image") else panic("it was built")).nodes
    names = [0, 1, 2].filter(i => nodes.all(node => node.input != i)).map(i => sketch_inputs[i])
    expect report.lines()[4..].join("\n")
      == if names.is_empty() { "" } else { "Untested inputs: {names.join(", ")}" }
  })
}

test "build says why it can't read or write" with scenarios {
  with_tool(() => {
    expect run_command("build lost -o new") == refusal(2, "\"lost\": no such file or folder")
    expect run_command("build table -o lost/new")
      == refusal(2, "\"lost/new\": no such file or folder")
    expect run_command("build table").exit_code == 2
  })
}

test "a state with no acceptable action stops the build, and no image is touched" with scenarios {
  with_tool(() => {
    expect run_command("build - -o {each("image", "new")}", input: small_head + rows + "19,idle,")
      == refusal(1, "line 10: no action is acceptable for temperature=19.0 equipment=idle")
    expect is_no_image_touched()
  })
}

test "rows for one state that share no action stop the build, however they're spelled"
    with scenarios {
  message = "the rows for temperature=17.5 equipment=idle have no acceptable action in common"
  with_tool(() => {
    expect run_command("build - -o image", input: small_head + rows + " +17.50 , idle , off")
      == refusal(1, message)
    expect read_file_bytes("image") == image.encode(small_policy())
  })
}

test "three rows for one state stop the build, even if each two share an action" with scenarios {
  text = """
    input trend -1..0.5 step 0.5
    actions off low high
    fallback off
    trend,actions
    -0.5,off low
    0,off
    -.50,low high
    -00.5,high off

    """
  with_tool(() => {
    expect run_command("build - -o image", input: text)
      == refusal(1, "the rows for trend=-0.5 have no acceptable action in common")
  })
}

test "a bad ban, or bans that leave a state no action, stop a build and a check" with scenarios {
  (bans, message) = each(
    (
      "never high if temperature < 17.5",
      "no action is left for temperature=17.0 equipment=heating by the bans that cover it: line 5",
    ),
    (
      "never off if temperature >= 19 and equipment is heating\nnever high if temperature >= 18\n"
        + "never low if temperature >= 19",
      "no action is left for temperature=19.0 equipment=heating by the bans that cover it: "
        + "line 5, line 6, line 7",
    ),
    (
      "never high if temperature >= 18.2",
      "line 5: '18.2' isn't one of the declared values of temperature",
    ),
  )

  command = each("build - -o image", "build - -o new", "check - image")
  with_tool(() => {
    expect run_command(command, input: small_table(bans)) == refusal(1, message)
    expect is_no_image_touched()
  })
}

test "an image that's built with bans keeps them, and passes its check" with scenarios {
  log = "temperature,equipment\n18.5,heating\n18.7,heating\n19,heating\n19,idle\n19.1,heating\n"
  with_tool(() => {
    write_file("table", guarded_table())
    expect run_command("build table -o image")
      == CommandResult { stdout: small_report, stderr: fallback_warning(1) }
    expect run_command("lookup image", input: log) == CommandResult {
      stdout: "low\nlow\nlow\noff\noff\n",
      stderr: range_warning(6, "temperature", "19.1"),
    }

    expect run_command("check table image") == CommandResult { stdout: "safe\n" }
  })
}

test "a build warns of each ban on the fallback, but only if it succeeds" with scenarios {
  ban = "never off if temperature < 18"
  text = small_table("{ban}\nnever high if temperature >= 18\n{ban}")
  with_tool(() => {
    expect run_command("build - -o image", input: text).stderr
      == fallback_warning(5) + fallback_warning(7)
    expect run_command("build - -o lost/new", input: text)
      == refusal(2, "\"lost/new\": no such file or folder")
  })
}

test "a ban on one of 40 inputs takes one test" with scenarios {
  names = List.filled_by(40, i => "s{i + 1}")
  text = samples.on_or_off_head(names, "actions off heat\nfallback off\nnever heat if s40 >= 1")
    + "{"0,".repeat(40)}heat\n"
  report = """
    States:          1 listed, 1,099,511,627,775 left out
    Graph:           1 node
    Image:           376 bytes
    Longest lookup:  1 test, as for {names.map(name => "{name}=0").join(" ")}
    Untested inputs: {names[..39].join(", ")}

    """
  with_tool(() => {
    expect run_command("build - -o image", input: text) == CommandResult { stdout: report }
    expect run_command("check - image", input: text) == CommandResult { stdout: "safe\n" }
  })
}

test "interlocks in four rooms take eight nodes, even with no effort" with scenarios {
  rooms = [0, 1, 2, 3]
  names = rooms.flat_map(room => ["window{room}", "valve{room}"])
  bans = rooms.map(room => "never heat if window{room} >= 1 and valve{room} >= 1")
  listed = """
    0,0,1,0,0,0,0,1,heat
    0,0,0,1,0,1,0,1,heat
    1,0,0,1,0,0,0,0,heat
    0,1,0,0,0,1,0,1,heat
    1,0,0,0,1,0,0,1,heat
    0,1,1,0,0,0,1,0,heat

    """
  text = samples.on_or_off_head(names, "actions off heat\nfallback off\n{bans.join("\n")}") + listed
  report = """
    States:          6 listed, 250 left out
    Graph:           8 nodes
    Image:           134 bytes
    Longest lookup:  8 tests, as for {rooms.map(room => "window{room}=1 valve{room}=0").join(" ")}

    """
  with_tool(() => {
    expect run_command("build - -o image --effort 0", input: text)
      == CommandResult { stdout: report }
  })
}
