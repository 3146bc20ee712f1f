import server/scenarios { CommandResult, read_file_bytes, run_command }
import /src/image
import /src/main { refusal, rows, with_tool }
import /src/samples { small_head, small_policy }

test "check says whether an image keeps the rows, and writes nothing" with scenarios {
  with_tool(() => {
    expect run_command("build table -o new").exit_code == 0
    expect run_command("check table new") == CommandResult { stdout: "safe\n" }

    // The state is written with the table's places.
    text = small_head.replace("0.5", "0.50") + "17.5,idle,off\n17,heating,low\n19,idle,off"
    expect run_command("check - image", input: text) == CommandResult {
      exit_code: 1,
      stdout: "rows: temperature=17.00 equipment=heating gets high\n",
    }

    expect read_file_bytes("image") == image.encode(small_policy())
  })
}

test "check gives the first state that breaks the rows, and then each ban" with scenarios {
  text = """
    input temperature 17..20 step 0.5
    input equipment idle heating
    actions boost high low off
    fallback off
    never off if equipment is heating and temperature >= 19.5
    never boost
    never high if 17 <= temperature < 18 and equipment is heating or idle
    temperature,equipment,actions
    20,idle,low
    19,heating,low
    17,idle,boost low
    """
  verdict = """
    rows: temperature=19.0 equipment=heating gets off
    line 5: temperature=19.5 equipment=heating gets off
    line 7: temperature=17.0 equipment=heating gets high

    """
  with_tool(() => {
    expect run_command("check - image", input: text)
      == CommandResult { exit_code: 1, stdout: verdict }
  })
}

test "check needs a good table, and an image with its inputs and fallback" with scenarios {
  with_tool(() => {
    expect run_command("check - image", input: small_head)
      == refusal(1, "the table lists no states")
    expect run_command("check table table") == refusal(1, "can't use the image: it isn't an image")
    expect run_command(each("check lost image", "check table lost"))
      == refusal(2, "\"lost\": no such file or folder")
    expect run_command("check - image", input: small_head.replace("back off", "back low") + rows)
      == refusal(1, "the fallback differs: the table has low, but the image has off")
  })
}
