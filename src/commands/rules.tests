import server/scenarios { CommandResult, run_command }
import /src/main { build_image, refusal, trend_table, with_tool }
import /src/samples { small_head }

test "rules lists the conditions that lead to an action" with scenarios {
  low = """
    temperature < 19.0 and equipment is idle
    18.0 <= temperature < 19.0 and equipment is heating

    """
  with_tool(() => {
    expect run_command("rules image low") == CommandResult { stdout: low }
    expect run_command("rules image off").stdout
      == "temperature >= 19.0\nany reading outside its range\n"
    expect run_command("rules image max") == refusal(1, "the image has no action named 'max'")

    build_image(small_head + "17,idle,low")
    expect run_command("rules image low").stdout == "any readings within the ranges\n"
    expect run_command("rules image high") == CommandResult {}
  })
}

test "rules writes negative numbers, and lists of labels" with scenarios {
  low = """
    trend < 0.0 and mode is eco
    -0.5 <= trend < 0.0 and mode is away or boost
    mode is frost

    """
  off = """
    trend >= 0.0 and mode is eco, away or boost
    any reading outside its range

    """
  with_tool(() => {
    build_image(trend_table)
    expect run_command("rules image low") == CommandResult { stdout: low }
    expect run_command("rules image off") == CommandResult { stdout: off }
  })
}
