fn schema_of(lines: Str) -> Schema {
  var declarations = Declarations()
  for i, line in lines.lines() { declarations.add(line, i + 1) }
  declarations.schema()
}

test "declarations may come in any order" {
  read =
    schema_of("fallback low\ninput trend -1..1.5 step 0.25\nactions off  low\ninput fan on off")
  expect read.actions == ["off", "low"] and read.fallback == 1
  expect read.inputs[0]
    == Input { name: "trend", scale: :numbers(Range { low: -100, high: 150, step: 25, places: 2 }) }
  expect read.inputs[1] == Input { name: "fan", scale: :labels(["on", "off"]) }
}

test "the step is 1 unless it's given" {
  expect read_scale(["0..23"]) == :numbers(Range { low: 0, high: 23, step: 1, places: 0 })
}

test "a range that's malformed or uneven is refused" {
  malformed = each("0..", "a..b", "0...5", "0..5 by 1", "0..5 step", "0..1000000000000000000")
  expect schema_of("input x {malformed}") fails InvalidDeclaration.bad_range
  uneven = each("5..0", "0..5 step 2", "0..5 step 0", "5..0 step -1", "0..0.5")
  expect schema_of("input x {uneven}") fails InvalidDeclaration.uneven_range
}

test "the actions and the fallback are each declared once" {
  expect schema_of("input x a\nfallback off") fails InvalidDeclaration.missing_actions
  expect schema_of("input x a\nactions off") fails InvalidDeclaration.missing_fallback
  expect schema_of(
    each("actions a\nactions b", "fallback a\nfallback a")
  ) fails InvalidDeclaration.repeated
  expect schema_of(
    "input x a\nactions off\nfallback on"
  ) fails schema.InvalidSchema.unknown_fallback
  expect schema_of(
    each("input x", "actions", "fallback a b", "inputs x a")
  ) fails InvalidDeclaration.unknown
}
