import ./samples { Sketch, SketchBan, read_table, small_head }

fn ban_for(schema: Schema, text: Str) -> Ban {
  read(schema, BanLine { line_number: 1, content: copy text.bytes })
}

fn small_ban(text: Str) -> Ban { ban_for(read_table(small_head + "17,idle,low").schema, text) }

test "a ban covers just the states that meet all its conditions" (sketch: Sketch, ban: SketchBan) {
  found = ban_for(read_table(sketch.table_text()).schema, ban.line(sketch))
  expect found.action == ban.action
  for state in sketch.states() {
    expect found.region.holds(state.levels) == ban.covers(sketch, state)
  }
}

test "an input may be in several conditions, and a number may be spelled as in a row" {
  conditions = each(
    "temperature >= +18.00 and equipment is heating and temperature < 019.",
    "17.5 <= temperature < 19\tand  18 <= temperature < 20 and equipment is heating or heating",
    "equipment is heating or idle and equipment is heating and 18 <= temperature < 19",
  )

  expect small_ban("never low if {conditions}")
    == small_ban("never low if 18 <= temperature < 19 and equipment is heating")
}

test "any word that a ban uses may also be a name" {
  head = "input and or and is\ninput < 0..2\nactions never if\nfallback if\nand,<,actions\n"
  schema = read_table(head + "or,0,if").schema
  ban = ban_for(schema, "never if if and is and or or and < < 2 and and is is, or or and")
  expect ban.action == 1
  for (a, b) in [(0, 0), (1, 1), (2, 0), (0, 2)] {
    expect ban.region.holds([Level(a), Level(b)]) == (a < 2 and b < 2)
  }
}

test "a ban that isn't written as rules would print it is malformed" {
  expect small_ban(each("never", "never off low", "never off if")) fails InvalidBan.malformed
  expect small_ban("never off {each("and", "when")} temperature < 18") fails InvalidBan.malformed
  conditions = each(
    "temperature",
    "temperature <",
    "temperature<18",
    "temperature > 18",
    "temperature <= 18",
    "18 <= temperature",
    "18 < temperature < 19",
    "18 <= temperature <= 19",
    "temperature < 18 and",
    "temperature < 18 if equipment is idle",
    "temperature < 18 or temperature >= 19",
    "equipment is",
    "equipment is idle or",
    "equipment is idle heating",
    "equipment is idle, heating",
    "equipment is idle, idle, heating",
    "equipment is idle or heating or idle",
  )

  expect small_ban("never off if {conditions}") fails InvalidBan.malformed
}

test "a ban can only name what's declared, and has to cover a state" {
  expect small_ban("never max") fails InvalidBan.unknown_action("max")
  expect small_ban("never off if {each("hour < 7", "hour is late")}") fails :unknown_input("hour")
  expect small_ban("never off if equipment < heating") fails InvalidBan.not_numbers("equipment")
  expect small_ban("never off if temperature is 18") fails InvalidBan.not_labels("temperature")

  unknown = each(
    "temperature >= 18.2",
    "temperature < 20.5",
    "16.5 <= temperature < 18",
    "temperature < warm",
    "equipment is idle or busy",
    "equipment is idle,heating",
    "equipment is idle,",
  )

  expect small_ban("never off if {unknown}") fails InvalidBan.unknown_value(_, _)

  empty = each(
    "temperature < 17",
    "18 <= temperature < 18",
    "19 <= temperature < 18",
    "temperature < 18 and temperature >= 18",
    "equipment is idle and equipment is heating",
  )

  expect small_ban("never off if {empty}") fails InvalidBan.no_states
}
