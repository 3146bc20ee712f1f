import server/scenarios { CommandResult, run_command }
import /src/main { build_image, constant_table, refusal, trend_table, with_humid_image, with_tool }
import /src/samples { small_head }

const humid_explanation = """
  high, after 2 tests
    temperature < 18?   yes, it's 17.5
    equipment is idle?  no, it's heating

  """

test "explain shows each test, and how it came out" with scenarios {
  explanation = """
    high, after 3 tests
      temperature < 19.0?  yes, it's 17.75
      equipment is idle?   no, it's heating
      temperature < 18.0?  yes, it's 17.75

    """
  with_tool(() => {
    expect run_command("explain image equipment=heating temperature=17.75")
      == CommandResult { stdout: explanation }
    expect run_command("explain image temperature=19 equipment=idle").stdout
      == "off, after 1 test\n  temperature < 19.0?  no, it's 19\n"
  })
}

test "explain says which reading called for the fallback" with scenarios {
  with_tool(() => {
    expect run_command("explain image equipment=idle temperature={each("16.99", "20.01", "-40")}")
      == CommandResult { stdout: "off, the fallback, since temperature isn't from 17.0 to 20.0\n" }
    expect run_command("explain image equipment=broken temperature=17")
      == CommandResult { stdout: "off, the fallback, since equipment isn't idle or heating\n" }
  })
}

test "explain names just the first declared input that's out of range" with scenarios {
  with_tool(() => {
    build_image(trend_table)
    expect run_command("explain image mode=holiday trend=0.51")
      == CommandResult { stdout: "off, the fallback, since trend isn't from -1.0 to 0.5\n" }
  })
}

test "explain works on an image that needs no tests" with scenarios {
  with_tool(() => {
    build_image(small_head + "17,idle,low")
    expect run_command("explain image temperature=20 equipment=heating")
      == CommandResult { stdout: "low, after 0 tests\n" }
  })
}

test "explain needs an image, and one well-formed reading for each tested input" with scenarios {
  with_tool(() => {
    expect run_command("explain table") == refusal(1, "can't use the image: it isn't an image")
    expect run_command("explain image temperature=17")
      == refusal(1, "there's no reading for equipment")
    expect run_command("explain image 17") == refusal(1, "expected NAME=VALUE, but got '17'")
    expect run_command("explain image hour=7") == refusal(1, "the image has no input named 'hour'")
    expect run_command("explain image equipment=idle equipment=idle")
      == refusal(1, "there are two readings for equipment")
    expect run_command("explain image temperature=warm equipment=idle")
      == refusal(1, "temperature has to be a number, but is 'warm'")
  })
}

test "explain needs readings only for the tested inputs" with scenarios {
  with_humid_image(() => {
    expect run_command("explain image equipment=heating {each("", "fan=")} temperature=17.5")
      == CommandResult { stdout: humid_explanation }
    expect run_command("explain image temperature=18")
      == refusal(1, "there's no reading for equipment")
    expect run_command("explain image") == refusal(1, "there's no reading for temperature")

    build_image(constant_table)
    expect run_command("explain image") == CommandResult { stdout: "low, after 0 tests\n" }
  })
}

test "a garbled reading for an untested input gives just what a good one would" with scenarios {
  untested = "humidity={each("50", "", "nan", "1e3")} fan={each("fast", "", "a=b")}"
  with_humid_image(() => {
    expect run_command("explain image {untested} equipment=heating temperature=17.5")
      == CommandResult { stdout: humid_explanation }
    expect run_command("explain image {untested} equipment=heating temperature=19")
      == CommandResult { stdout: "off, the fallback, since temperature isn't from 17 to 18\n" }
  })
}
