test read {
  "18.5", 1                       => :exactly(185)
  "18", 2                         => :exactly(1800)
  "+.5", 1                        => :exactly(5)
  "-0", 0                         => :exactly(0)
  "-1.2000", 1                    => :exactly(-12)
  "18.55", 1                      => :just_above(185)
  "-0.25", 1                      => :just_above(-3)
  "-0.00000000000000000000001", 0 => :just_above(-1)
  "0000000000000000000000007", 0  => :exactly(7)
  "999999999999999999", 0         => :exactly(999_999_999_999_999_999)
  "-999999999999999999.5", 0      => :just_above(-1_000_000_000_000_000_000)
  "1000000000000000000", 0        => :huge
  "-1", 18                        => :huge
}

test "text that isn't a number is refused" {
  expect read(each("", "-", ".", "+-1", "1.2.3", "1e3", "nan", " 1", "1,5", "0.55x"), 1) is none
}

test text {
  185, 1 => "18.5"
  -5, 2  => "-0.05"
  0, 1   => "0.0"
  -7, 0  => "-7"
}

test "a number reads back as it was written" (units: Units, places: Places) {
  written = text(units, places)
  expect places_in(written) == places
  expect read(written, places) == if units.abs() < max_units { :exactly(units) } else { :huge }
}

test "extra places round down" (thousandths: i32) {
  tenths = Int(thousandths).floor_div(100)
  expect read(text(thousandths, 3), 1)
    == if thousandths % 100 == 0 { :exactly(tenths) } else { :just_above(tenths) }
}
