// Runs the real main on a simulated machine, for the tests in commands/.

import server/scenarios { CommandResult, read_file, read_file_bytes, run_command, write_file }
import ./samples { small_head, small_policy }

pub const rows = "17,idle,high\n17.5,idle,low high\n18,idle,off low\n18.5,idle,off\n"

// The machine starts with a table, and with the image of an unrelated policy.
pub fn with_tool(scene: fn()) {
  scenarios.run(main, autostart: false, files: [("table", small_head + rows)], () => {
    write_file("image", image.encode(small_policy()))
    scene()
  })
}

// Makes `image` the table's, whatever the build reports.
pub fn build_image(table_text: Str) {
  expect run_command("build - -o image", input: table_text).exit_code == 0
}

// Whether the files are as `with_tool` left them, after a build to `image` or to `new`.
pub fn is_no_image_touched() -> Bool {
  read_file_bytes("image") == image.encode(small_policy()) and read_file("new") is none
}

pub fn refusal(exit_code: u8, message: Str) -> CommandResult {
  CommandResult { exit_code, stderr: "safetable: {message}\n" }
}

pub fn range_warning(line_number: Int, input: Str, reading: Str) -> Text {
  "safetable: warning: line {line_number}: {input}={reading} is out of range, "
    + "so the fallback was given\n"
}

// This is examples/small.table, with more declarations from line 5 on.
pub fn small_table(declarations: Str) -> Text {
  """
    input temperature 17..19 step 0.5
    input equipment idle heating
    actions off low high
    fallback off
    {declarations}
    temperature,equipment,actions
    17,idle,low
    17,heating,high
    17.5,idle,low
    17.5,heating,low high
    18,idle,off low
    18,heating,low
    18.5,idle,off
    18.5,heating,off low
    19,idle,off

    """
}

pub const small_report = """
  States:          9 listed, 1 left out
  Graph:           3 nodes
  Image:           75 bytes
  Longest lookup:  2 tests, as for temperature=17.0 equipment=idle

  """

// It has a ban on the fallback in its first line, and its rows are counted.
pub fn guarded_table() -> Text {
  "never off if equipment is heating # no sudden stop\n"
    + small_table("rows counted\nnever high if temperature >= 18")
    + "rows 9\n"
}

// Its lines end in carriage returns and line feeds, and its last has no end at all.
pub const exported_table =
  "rows counted\r\ninput t 17..19\r\nactions off heat\r\nfallback off\r\nt,actions\r\n"
    + "17,heat\r\r\n18,heat # cold\r\n19,off\r\nrows 3"

// Its ban skips two labels, and it lists the state trend=-0.5 mode=eco twice.
pub const trend_table = """
  input trend -1..0.5 step 0.5
  input mode eco away boost frost
  actions off low high
  fallback off
  never high if mode is eco or frost
  trend,mode,actions
  -1,eco,low high
  -1,away,high
  -1,boost,high
  -1,frost,low high
  -0.5,eco,off low
  -0.5,away,low
  -0.5,boost,low
  -0.5,frost,low
  -.50,eco,low high
  0,eco,off
  0,away,off
  0,boost,off
  0,frost,low
  0.5,eco,off
  0.5,away,off
  0.5,boost,off

  """

// Neither the humidity nor the fan makes a difference.
pub fn humid_table() -> Text {
  var text = """
    input humidity 40..60 step 20
    input temperature 17..18
    input fan slow fast
    input equipment idle heating
    actions off low high
    fallback off
    humidity,temperature,fan,equipment,actions

    """
  for humidity in [40, 60] {
    for (temperature, idle, heating) in [(17, "low", "high"), (18, "off", "off")] {
      for fan in ["slow", "fast"] {
        text.add("{humidity},{temperature},{fan},idle,{idle}\n")
        text.add("{humidity},{temperature},{fan},heating,{heating}\n")
      }
    }
  }

  text
}

pub const constant_table = """
  input temperature 17..18
  input mode heat
  actions off low
  fallback off
  temperature,mode,actions
  17,heat,low
  18,heat,off low

  """

// The image tests the temperature and the equipment, but not the humidity or the fan.
pub fn with_humid_image(scene: fn()) {
  with_tool(() => {
    build_image(humid_table())
    scene()
  })
}
