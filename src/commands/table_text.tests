// How a build takes a table's line ends, and its count of rows.

import server/scenarios { CommandResult, read_file_bytes, run_command, write_file }
import /src/image
import /src/main {
  exported_table, is_no_image_touched, refusal, rows, small_report, small_table, with_tool,
}
import /src/samples { Sketch, small_head, small_policy }

test "a comment doesn't swallow the row after a carriage return" with scenarios {
  text =
    "input t 17..19\nactions off heat\nfallback off\nt,actions\n17,heat\n18,heat # cold\r19,off\n"
  message = "line 6: a carriage return has text after it, but only a line feed ends a line"
  with_tool(() => {
    expect run_command("build - -o {each("image", "new")}", input: text) == refusal(1, message)
    expect is_no_image_touched()
  })
}

table LineEnd | text: Str | is_allowed: Bool {
  lf          | "\n"      | true
  cr_lf       | "\r\n"    | true
  cr_cr_lf    | "\r\r\n"  | true
  cr_space_lf | "\r \t\n" | true
  cr          | "\r"      | false
  cr_space    | "\r "     | false
  lf_cr       | "\n\r"    | false
}

data LineTail { has_comment: Bool, end: LineEnd }

test "whatever its line ends, a table gives the same image or is refused" (
  sketch: Sketch,
  usual: LineTail,
  odd: LineTail,
  odd_pick: u8,
) with scenarios {
  lines = sketch.table_text().lines().map(line => Text(line)) + ["# the end"]
  odd_at = Int(odd_pick) % (lines.size - 1)
  tails = List.filled_by(lines.size, i => if i == odd_at { odd } else { usual })
  var text = ""
  for i, line in lines {
    text.add(line + (if tails[i].has_comment { " # why" } else { "" }) + tails[i].end.text)
  }

  with_tool(() => {
    result = run_command("build - -o image", input: text)
    if tails.find_where(tail => not tail.end.is_allowed) is some(at) {
      line_number = at + 1 + tails[at].end.text.count("\n")
      expect result.exit_code == 1 and result.stdout == ""
      expect result.stderr.starts_with("safetable: line {line_number}: a carriage return ")
      expect read_file_bytes("image") == image.encode(small_policy())
    } else {
      expect result == run_command("build - -o plain", input: sketch.table_text())
      expect result.exit_code == 0 and read_file_bytes("image") == read_file_bytes("plain")
    }
  })
}

test "a whole counted table gives the same image and report as it would without the two lines" (
  sketch: Sketch,
) with scenarios {
  with_tool(() => {
    result = run_command("build - -o image", input: samples.counted(sketch.table_text()))
    expect result == run_command("build - -o plain", input: sketch.table_text())
    expect result.exit_code == 0 and read_file_bytes("image") == read_file_bytes("plain")
  })
}

test "a counted table that has lost rows stops the build, and no image is touched" with scenarios {
  (text, message) = each(
    (rows, "the table is cut short: it says 'rows counted', but doesn't end with 'rows N'"),
    (rows + "rows 9\n", "line 11: the closing line says 9, but the number of rows is 4"),
    (rows + "19,id", "line 11: expected 3 cells"),
  )

  with_tool(() => {
    expect run_command(
      "build - -o {each("image", "new")}",
      input: "rows counted\n" + small_head + text,
    ) == refusal(1, message)
    expect is_no_image_touched()
  })
}

test "a counted table may have repeated states, comments and blank lines" with scenarios {
  text = small_table("rows counted").replace("\n18,idle", "\n\n# warmer\n18,idle")
    + "18,idle,low off\nrows 10\n\n# done\n"
  with_tool(() => {
    expect run_command("build - -o image", input: text) == CommandResult { stdout: small_report }
  })
}

test "a counted table needs no last line end" with scenarios {
  report = """
    States:          3 listed, 0 left out
    Graph:           1 node
    Image:           31 bytes
    Longest lookup:  1 test, as for t=17

    """
  with_tool(() => {
    write_file("kept", exported_table)
    expect run_command("build kept -o image") == CommandResult { stdout: report }
  })
}
