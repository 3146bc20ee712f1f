// What a build may replace at the image's path, and what it leaves there if it's interrupted.

import server/scenarios {
  check_all_or_nothing, check_concurrent, read_file, read_file_bytes, run_command, write_file,
}
import /src/image
import /src/main { exported_table, refusal, rows, with_tool }
import /src/samples { Sketch, small_head, small_policy }

fn expect_table_is_kept(text: Str, command: Str) {
  with_tool(() => {
    write_file("kept", text)
    expect run_command(command) == refusal(2, "the image would overwrite a table")
    expect read_file("kept") == text
  })
}

test "a build never replaces its own table" with scenarios {
  expect_table_is_kept(
    each(small_head + rows, exported_table),
    "build kept -o {each("kept", "./kept")}",
  )
}

test "a build never replaces a table, wherever its own comes from" (
  sketch: Sketch,
  has_comments: Bool,
  is_exported: Bool,
  is_counted: Bool,
) with scenarios {
  var lines = samples.counted(sketch.table_text()).lines().map(line => Text(line))
  if not is_counted { lines = copy lines[1..lines.size - 1] }

  // It may start with any of its declarations.
  first = lines.remove(if is_counted { each(0, 1) } else { each(0, 3, 4) })
  lines.insert(0, first)
  var text = (if has_comments { "# Winter, 2027\n\n  " } else { "" }) + lines.join("\n")
  if is_exported { text = "\u{feff}" + text.replace("\n", each("\r\n", "\r")) }

  source = each("kept", "-", "table")
  with_tool(() => {
    write_file("kept", text)
    result = run_command("build {source} -o kept", input: text)
    expect read_file("kept") == text and result.exit_code == 2
  })
}

test "a comment doesn't hide that a file with carriage returns for line ends is a table"
    with scenarios {
  text = ("# Winter\n" + small_head + rows).replace("\n", "\r")
  expect_table_is_kept(text, "build table -o kept")
}

test "a file that starts with a ban is never overwritten" with scenarios {
  text = each("", "# Interlocks\n", "# Interlocks\r") + "never off if equipment is heating\n"
  expect_table_is_kept(text, "build table -o kept")
}

test "a build replaces an empty file, or an image even if it's damaged" with scenarios {
  good = image.encode(small_policy())
  with_tool(() => {
    write_file("image", good[..each(0, 3, 20, good.size)])
    expect run_command("build table -o image").exit_code == 0
    expect run_command("build table -o new").exit_code == 0
    expect read_file_bytes("image") == read_file_bytes("new")
  })
}

test "whatever fails, the image is the old one or the new one" with scenarios {
  with_tool(() => check_all_or_nothing("build table -o image"))
}

test "two builds of one image act as if one ran after the other" with scenarios {
  with_tool(() => {
    write_file("other", small_head + "17,idle,low")
    check_concurrent("build table -o image", "build other -o image")
  })
}
