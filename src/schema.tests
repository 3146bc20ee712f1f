fn trend() -> Input {
  Input { name: "trend", scale: :numbers(Range { low: -10, high: 15, step: 5, places: 1 }) }
}

fn equipment() -> Input {
  Input { name: "equipment", scale: :labels(["idle", "heating"]) }
}

test "a reading gets the level of the step at or below it" {
  expect trend().level_count() == 6 and trend().level_bits() == 3
  expect trend().level(each("-1", "-0.999", "-0.51")) == 0
  expect trend().level(each("-0.5", "-0.0001")) == 1
  expect trend().level("1.499") == 4 and trend().level("1.50") == 5
  expect equipment().level("heating") == 1
}

test "a reading that's out of range by any amount has no level" {
  expect trend().level(each("-1.00001", "1.50001", "1.6", "99999999999999999999999")) is none
  expect equipment().level(each("defrost", "Idle", "0")) is none
}

test "a word isn't a number" {
  expect trend().level("up") fails NotANumber { input: "trend", reading: "up" }
}

test "a label can't be empty, or have what a name can't" {
  reading = each("", "\"idle\"", "idle ", "a=b", "#1", "1..2", "idle\u{0}")
  expect equipment().level(reading) fails NotALabel { input: "equipment", .. }
}

test "each level's text reads back as that level" {
  input = each(trend(), equipment())
  for level in 0..input.level_count() { expect input.level(input.value_text(level)) == level }
}

test "a schema needs inputs, distinct names and a fallback among its actions" {
  expect Schema([trend(), equipment()], ["off", "50%", "préchauffe"], 0).actions.size == 3
  expect Schema([], ["off"], 0) fails :no_inputs
  expect Schema([trend(), trend()], ["off"], 0) fails :repeated_name("trend")
  expect Schema([trend()], ["off", "off"], 0) fails :repeated_name("off")
  expect Schema([trend()], ["off"], 1) fails :unknown_fallback
  expect Schema([Input { name: "a", scale: :labels([]) }], ["off"], 0) fails :no_values("a")
  expect Schema([trend()], [each("", "a b", "a,b", "a=b", "1..2", "a\n")], 0) fails :bad_name(_)
}

fn numbers(low: Units, high: Units, step: Units, places: Places) -> Input {
  Input { name: "x", scale: :numbers(Range { low, high, step, places }) }
}

test "two ranges have the same values whatever their places, or their step if it's never taken" {
  expect trend().has_values_of(numbers(-1000, 1500, 500, 3))
  expect not trend().has_values_of(numbers(-10, 15, 5, each(0, 2)))
  expect numbers(5, 5, 1, 0).has_values_of(numbers(50, 50, 20, 1))

  most = max_units - 1
  expect not numbers(-most, most, 1, 0).has_values_of(numbers(-most, most, 1, 18))
  expect not numbers(0, 1, 1, 0).has_values_of(Input { name: "x", scale: :labels(["0", "1"]) })
}
