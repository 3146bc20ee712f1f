import server/scenarios { CommandResult, read_file_bytes, run_command }
import /src/image
import /src/main { build_image, guarded_table, refusal, rows, trend_table, with_tool }
import /src/samples { small_head, small_policy }

test "check says whether an image keeps the rows, and writes nothing" with scenarios {
  with_tool(() => {
    expect run_command("build table -o new").exit_code == 0
    expect run_command("check table new") == CommandResult { stdout: "safe\n" }

    // The state is written with the table's places.
    text = small_head.replace("0.5", "0.50") + "17.5,idle,off\n17,heating,low\n19,idle,off"
    expect run_command("check - image", input: text) == CommandResult {
      exit_code: 1,
      stdout: "rows: temperature=17.00 equipment=heating gets high\n",
    }

    expect read_file_bytes("image") == image.encode(small_policy())
  })
}

// Its actions are in another order than any image's here, and its bans are on lines 5 to 7.
fn stricter_table(top_temperature: Int, first_ban: Str, listed: Str) -> Text {
  """
    input temperature 17..{top_temperature} step 0.5
    input equipment idle heating
    actions boost high low off
    fallback off
    {first_ban}
    never boost
    never high if 17 <= temperature < 18 and equipment is heating or idle
    temperature,equipment,actions
    {listed}
    17,idle,boost low
    """
}

fn expect_offenses(table_text: Str, of_rows: Str, of_first_ban: Str) {
  verdict = """
    rows: {of_rows}
    line 5: {of_first_ban}
    line 7: temperature=17.0 equipment=heating gets high

    """
  expect run_command("check - image", input: table_text)
    == CommandResult { exit_code: 1, stdout: verdict }
}

test "check gives the first state that breaks the rows, and then each ban" with scenarios {
  with_tool(() => {
    expect_offenses(
      stricter_table(
        20,
        "never off if equipment is heating and temperature >= 19.5",
        "20,idle,low\n19,heating,low",
      ),
      "temperature=19.0 equipment=heating gets off",
      "temperature=19.5 equipment=heating gets off",
    )

    // This ban is broken in the one state that the image's own table left out.
    build_image(guarded_table())
    expect_offenses(
      stricter_table(
        19,
        "never low if equipment is heating and temperature >= 19",
        "19,idle,low\n18.5,idle,low\n18,heating,low",
      ),
      "temperature=18.5 equipment=idle gets off",
      "temperature=19.0 equipment=heating gets low",
    )
  })
}

test "check needs a good table, and an image with its inputs and fallback" with scenarios {
  with_tool(() => {
    expect run_command("check - image", input: small_head)
      == refusal(1, "the table lists no states")
    expect run_command("check table table") == refusal(1, "can't use the image: it isn't an image")
    expect run_command(each("check lost image", "check table lost"))
      == refusal(2, "\"lost\": no such file or folder")
    expect run_command("check - image", input: small_head.replace("back off", "back low") + rows)
      == refusal(1, "the fallback differs: the table has low, but the image has off")
  })
}

test "check refuses the image's own inputs in another order" with scenarios {
  text = """
    input mode eco away boost frost
    input trend -1..0.5 step 0.5
    actions off low high
    fallback off
    mode,trend,actions
    frost,0,low

    """
  with_tool(() => {
    build_image(trend_table)
    expect run_command("check - image", input: text)
      == refusal(1, "the inputs differ: the table has mode,trend, but the image has trend,mode")
  })
}
