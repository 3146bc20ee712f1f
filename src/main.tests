// Runs the real main on a simulated machine, for the tests in commands/.

import server/scenarios { CommandResult, run_command, write_file }
import ./samples { small_head, small_policy }

pub const rows = "17,idle,high\n17.5,idle,low high\n18,idle,off low\n18.5,idle,off\n"

// The machine starts with a table, and with the image of an unrelated policy.
pub fn with_tool(scene: fn()) {
  scenarios.run(main, autostart: false, files: [("table", small_head + rows)], () => {
    write_file("image", image.encode(small_policy()))
    scene()
  })
}

pub fn refusal(exit_code: u8, message: Str) -> CommandResult {
  CommandResult { exit_code, stderr: "safetable: {message}\n" }
}

pub fn range_warning(line_number: Int, input: Str, reading: Str) -> Text {
  "safetable: warning: line {line_number}: {input}={reading} is out of range, "
    + "so the fallback was given\n"
}

pub fn fallback_warning(line_number: Int) -> Text {
  "safetable: warning: line {line_number}: off is the fallback, "
    + "so a reading outside the ranges still gets it\n"
}

// This is examples/small.table, with the bans from line 5 on.
pub fn small_table(bans: Str) -> Text {
  """
    input temperature 17..19 step 0.5
    input equipment idle heating
    actions off low high
    fallback off
    {bans}
    temperature,equipment,actions
    17,idle,low
    17,heating,high
    17.5,idle,low
    17.5,heating,low high
    18,idle,off low
    18,heating,low
    18.5,idle,off
    18.5,heating,off low
    19,idle,off

    """
}

// Neither the humidity nor the fan makes a difference.
pub fn humid_table() -> Text {
  var text = """
    input humidity 40..60 step 20
    input temperature 17..18
    input fan slow fast
    input equipment idle heating
    actions off low high
    fallback off
    humidity,temperature,fan,equipment,actions

    """
  for humidity in [40, 60] {
    for (temperature, idle, heating) in [(17, "low", "high"), (18, "off", "off")] {
      for fan in ["slow", "fast"] {
        text.add("{humidity},{temperature},{fan},idle,{idle}\n")
        text.add("{humidity},{temperature},{fan},heating,{heating}\n")
      }
    }
  }

  text
}

pub const constant_table = """
  input temperature 17..18
  input mode heat
  actions off low
  fallback off
  temperature,mode,actions
  17,heat,low
  18,heat,off low

  """

// The image tests the temperature and the equipment, but not the humidity or the fan.
pub fn with_humid_image(scene: fn()) {
  with_tool(() => {
    expect run_command("build - -o image", input: humid_table()).exit_code == 0
    scene()
  })
}
