// How a build takes a table's line ends, and its count of rows.

import server/scenarios { CommandResult, read_file, read_file_bytes, run_command, write_file }
import /src/image
import /src/main { refusal, rows, with_tool }
import /src/samples { Sketch, small_head, small_policy }

test "a comment doesn't swallow the row after a carriage return" with scenarios {
  text =
    "input t 17..19\nactions off heat\nfallback off\nt,actions\n17,heat\n18,heat # cold\r19,off\n"
  message = "line 6: a carriage return has text after it, but only a line feed ends a line"
  with_tool(() => {
    expect run_command("build - -o {each("image", "new")}", input: text) == refusal(1, message)
    expect read_file_bytes("image") == image.encode(small_policy()) and read_file("new") is none
  })
}

table LineEnd | text: Str | is_allowed: Bool {
  lf          | "\n"      | true
  cr_lf       | "\r\n"    | true
  cr_cr_lf    | "\r\r\n"  | true
  cr_space_lf | "\r \t\n" | true
  cr          | "\r"      | false
  cr_space    | "\r "     | false
  lf_cr       | "\n\r"    | false
}

data LineTail { has_comment: Bool, end: LineEnd }

test "whatever its line ends, a table gives the same image or is refused" (
  sketch: Sketch,
  usual: LineTail,
  odd: LineTail,
  odd_pick: u8,
) with scenarios {
  lines = sketch.table_text().lines().map(line => Text(line)) + ["# the end"]
  odd_at = Int(odd_pick) % (lines.size - 1)
  tails = List.filled_by(lines.size, i => if i == odd_at { odd } else { usual })
  var text = ""
  for i, line in lines {
    text.add(line + (if tails[i].has_comment { " # why" } else { "" }) + tails[i].end.text)
  }

  with_tool(() => {
    result = run_command("build - -o image", input: text)
    if tails.find_where(tail => not tail.end.is_allowed) is some(at) {
      line_number = at + 1 + tails[at].end.text.count("\n")
      expect result.exit_code == 1 and result.stdout == ""
      expect result.stderr.starts_with("safetable: line {line_number}: a carriage return ")
      expect read_file_bytes("image") == image.encode(small_policy())
    } else {
      expect result == run_command("build - -o plain", input: sketch.table_text())
      expect result.exit_code == 0 and read_file_bytes("image") == read_file_bytes("plain")
    }
  })
}

test "a whole counted table gives the same image and report as it would without the two lines" (
  sketch: Sketch,
) with scenarios {
  with_tool(() => {
    result = run_command("build - -o image", input: samples.counted(sketch.table_text()))
    expect result == run_command("build - -o plain", input: sketch.table_text())
    expect result.exit_code == 0 and read_file_bytes("image") == read_file_bytes("plain")
  })
}

test "a counted table that has lost rows stops the build, and no image is touched" with scenarios {
  (text, message) = each(
    (rows, "the table is cut short: it says 'rows counted', but doesn't end with 'rows N'"),
    (rows + "rows 9\n", "line 11: the closing line says 9, but the number of rows is 4"),
    (rows + "19,id", "line 11: expected 3 cells"),
  )

  with_tool(() => {
    expect run_command(
      "build - -o {each("image", "new")}",
      input: "rows counted\n" + small_head + text,
    ) == refusal(1, message)
    expect read_file_bytes("image") == image.encode(small_policy()) and read_file("new") is none
  })
}

test "a counted table may have repeated states, comments and blank lines" with scenarios {
  text = """
    input temperature 17..19 step 0.5
    input equipment idle heating
    actions off low high
    fallback off
    rows counted
    temperature,equipment,actions
    17,idle,low
    17,heating,high
    17.5,idle,low
    17.5,heating,low high

    # warmer
    18,idle,off low
    18,heating,low
    18.5,idle,off
    18.5,heating,off low
    19,idle,off
    18,idle,low off
    rows 10

    # done

    """
  report = """
    States:          9 listed, 1 left out
    Graph:           3 nodes
    Image:           75 bytes
    Longest lookup:  2 tests, as for temperature=17.0 equipment=idle

    """
  with_tool(() => {
    expect run_command("build - -o image", input: text) == CommandResult { stdout: report }
  })
}

test "a counted table needs no last line end, and isn't overwritten" with scenarios {
  text = "rows counted\r\ninput t 17..19\r\nactions off heat\r\nfallback off\r\nt,actions\r\n"
    + "17,heat\r\r\n18,heat # cold\r\n19,off\r\nrows 3"
  report = """
    States:          3 listed, 0 left out
    Graph:           1 node
    Image:           31 bytes
    Longest lookup:  1 test, as for t=17

    """
  with_tool(() => {
    write_file("kept", text)
    expect run_command("build kept -o image") == CommandResult { stdout: report }
    expect run_command("build kept -o kept") == refusal(2, "the image would overwrite a table")
    expect read_file("kept") == text
  })
}
