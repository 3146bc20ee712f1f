// These tests run the real main on a simulated machine.
import server/scenarios {
  CommandResult, check_all_or_nothing, check_concurrent, read_file, read_file_bytes, run_command,
  write_file,
}
import ./samples { small_head, small_policy }

const rows = "17,idle,high\n17.5,idle,low high\n18,idle,off low\n18.5,idle,off\n"

// The machine starts with a table, and with the image of an unrelated policy.
fn with_tool(scene: fn()) {
  scenarios.run(main, autostart: false, files: [("table", small_head + rows)], () => {
    write_file("image", image.encode(small_policy()))
    scene()
  })
}

fn refusal(exit_code: u8, message: Str) -> CommandResult {
  CommandResult { exit_code, stderr: "safetable: {message}\n" }
}

test "build writes the image, and reports on it" with scenarios {
  report = """
    States:          4 listed, 10 left out
    Graph:           1 node
    Image:           72 bytes
    Longest lookup:  1 test, as for temperature=17.0 equipment=idle

    """
  with_tool(() => {
    expect run_command("build table -o new") == CommandResult { stdout: report }
    expect read_file_bytes("new")?.size == 72

    // A spreadsheet's export has a byte-order mark and CR LF.
    exported = "\u{feff}" + (small_head + rows).replace("\n", "\r\n")
    expect run_command("build - -o piped", input: exported) == CommandResult { stdout: report }
    expect read_file_bytes("piped") == read_file_bytes("new")
  })
}

test "a state with no acceptable action stops the build, and no image is touched" with scenarios {
  with_tool(() => {
    expect run_command("build - -o {each("image", "new")}", input: small_head + rows + "19,idle,")
      == refusal(1, "line 10: no action is acceptable for temperature=19.0 equipment=idle")
    expect read_file_bytes("image") == image.encode(small_policy()) and read_file("new") is none
  })
}

test "build says why it can't read or write" with scenarios {
  with_tool(() => {
    expect run_command("build lost -o new") == refusal(2, "\"lost\": no such file or folder")
    expect run_command("build table -o lost/new")
      == refusal(2, "\"lost/new\": no such file or folder")
    expect run_command("build table -o ./table")
      == refusal(2, "the image would overwrite the table")
    expect read_file("table") == small_head + rows
    expect run_command("build table").exit_code == 2
  })
}

test "whatever fails, the image is the old one or the new one" with scenarios {
  with_tool(() => check_all_or_nothing("build table -o image"))
}

test "two builds of one image act as if one ran after the other" with scenarios {
  with_tool(() => {
    write_file("other", small_head + "17,idle,low")
    check_concurrent("build table -o image", "build other -o image")
  })
}
