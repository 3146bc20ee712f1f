import ./invalid_table { InvalidTable }
import ./samples { Sketch, SketchBan, read_table, small_head }

// Returns each row as text, such as "temperature=17.0 equipment=idle: low high".
fn rows_of(text: Str) -> List<Text> {
  read = read_table(text)
  read.rows.map(row => {
    actions = read.sets[row.acceptable].map(action => read.schema.actions[action])
    "{read.schema.state_text(read.layout.levels(row.state))}: {actions.join(" ")}"
  })
}

fn problem_with(text: Str) -> Text {
  _ = read_table(text) catch e { return "{e}" }
  "none"
}

test "rows may come in any order, with spaces and comments" {
  expect rows_of(small_head + "20,heating,off\n\n# cold\n 17.50 , idle , high low high # why\n")
    == ["temperature=17.5 equipment=idle: low high", "temperature=20.0 equipment=heating: off"]
}

test "a state that's listed twice keeps the actions that all of its rows accept" {
  expect rows_of(small_head + "18,idle,off low\n19,idle,off\n18,idle,low high\n18,idle,low")
    == ["temperature=18.0 equipment=idle: low", "temperature=19.0 equipment=idle: off"]
  expect problem_with(small_head + "18,idle,off low\n18,idle,low high\n18,idle,off high")
    == "the rows for temperature=18.0 equipment=idle have no acceptable action in common"
}

test "a listed state with no acceptable action is refused, even if another row has one" {
  expect problem_with(small_head + "18,idle,off\n18,idle,{each("", " ", " # none")}")
    == "line 7: no action is acceptable for temperature=18.0 equipment=idle"
}

test "a row's values have to be declared ones" {
  value = each("16.5", "20.5", "17.2", "17.51", "warm", "", "100000000000000000000")
  expect problem_with(small_head + "{value},idle,off")
    == "line 6: '{value}' isn't one of the declared values of temperature"
}

test "each other mistake has a message" {
  expect problem_with(small_head + "18,busy,off")
    == "line 6: 'busy' isn't one of the declared values of equipment"
  expect problem_with(small_head + "18,idle,off max") == "line 6: 'max' isn't a declared action"
  expect problem_with(small_head + each("18,idle", "18,idle,off,low")) == "line 6: expected 3 cells"
  expect problem_with(each("", "actions off", small_head)) == "the table lists no states"
  expect problem_with(small_head.replace("temperature,equipment", "equipment,temperature"))
    == "line 5: expected the column names temperature,equipment,actions"
  expect problem_with("input equipment on\n" + small_head)
    == "line 6: 'equipment' is declared twice"
  expect problem_with(small_head.replace("low high", "low, high"))
    == "line 5: 'low,' can't be a name"
  expect problem_with("actions a\nactions b") == "line 2: this is declared twice"
  expect problem_with(
    "input a 1..9999999999\ninput b 1..9999999999\nactions x\nfallback x\na,b,actions"
  ) == "line 5: the inputs' values need more than 62 bits in all"

  var reader = Reader()
  expect reader.add_line([0xff]) fails InvalidTable { line_number: 1, problem: :not_utf8 }
}

// There are few states, so that they're often repeated. `actions` has a bit for each action.
data WrittenRow {
  step: Int where 0 <= it <= 2,
  is_heating: Bool,
  actions: Int where 0 <= it <= 7,
  is_padded: Bool,
}

fn WrittenRow.state(self) -> Text {
  equipment = if @is_heating { "heating" } else { "idle" }
  "temperature={["17.0", "17.5", "20.0"][@step]} equipment={equipment}"
}

fn WrittenRow.line(self) -> Text {
  equipment = if @is_heating { "heating" } else { "idle" }
  names = names_of(@actions)
  if not @is_padded {
    return "{["17", "17.5", "20"][@step]},{equipment},{names.join(" ")}\n"
  }

  twice = (names.reversed() + names).join("\t")
  "\n {["+17.", "017.500", "20.0"][@step]} , {equipment} , {twice} # off, low\n"
}

fn names_of(actions: Int) -> List<Text> {
  [0, 1, 2].filter(i => ((actions >> i) & 1) == 1).map(i => Text(["off", "low", "high"][i]))
}

test "a table keeps just what its rows share, and is refused only if a state has nothing" (
  first: WrittenRow,
  others: List<WrittenRow>,
) {
  // Most long tables are refused, so the table is tried after each row.
  var text = Text(small_head), shared = Map<Text, Int>()
  for row in [first] + others {
    left = (shared.get(row.state()) else 7) & row.actions
    if left == 0 {
      expect problem_with(text + row.line()).contains("for {row.state()}")
      continue
    }

    text.add(row.line())
    shared[row.state()] = left
    expected = shared.map((state, actions) => "{state}: {names_of(actions).join(" ")}")
    expect rows_of(text).sorted() == expected.sorted()
  }
}

test "a mistake in the declarations has a message" {
  expect problem_with("actions a\nfallback a\nx,actions") == "line 3: no input is declared"
  expect problem_with(small_head.replace("fallback off", "fallback max"))
    == "line 5: the fallback isn't one of the actions"
  expect problem_with("input x 0..0.0000000000000000001").starts_with("line 1: expected a range")
}

test "a name with a # is refused, and isn't cut short" {
  stages = "input t 17..19\nactions off stage#1 stage#2\nfallback off\nt,actions\n17,stage#2"
  expect problem_with(stages).starts_with("line 2: ")

  // The rows for #1 and #2 would be taken for comments, and the last has no acceptable action.
  units = "input unit off #1 #2\nactions off low\nfallback off\nunit,actions\noff,off\n#1,low\n#2,"
  expect problem_with(units).starts_with("line 1: ")
}

// It's made of letters, and of characters that mean something in a table.
data OddName { first: OddChar, rest: [OddChar?; 2] }
type OddChar = Int where 0 <= it <= 6

fn OddName.written(self) -> Text {
  ([@first] + @rest.filter_map(at => at))
    .map(at => ["a", "1", "#", ",", "=", ".", "\""][at])
    .join("")
}

test "a table has just the labels and actions that it declares, or is refused" (odd: OddName) {
  name = odd.written()
  if name == "#" { return }  // By itself, it starts a comment.

  (labels, actions) = each(("on {name}", "off"), ("on", "off {name}"))
  comment = each("", " #", " # stage#1, or #2")
  text =
    "input fan {labels}{comment}\nactions {actions}{comment}\nfallback off\nfan,actions\non,off"
  read = read_table(text) catch _ {
    expect not name.bytes.all(byte => byte.is_letter() or byte.is_digit())
    return
  }

  expect read.schema.inputs[0].scale is :labels(found) and found.join(" ") == labels
  expect read.schema.actions.join(" ") == actions
}

test "any other # starts a comment, with or without spaces" {
  head = "#winter\n  ##\n" + small_head.replace(",actions", ",actions#columns")
  expect rows_of(head + "#17,idle,low\n18,idle,off#low\n19,idle,off #low")
    == ["temperature=18.0 equipment=idle: off", "temperature=19.0 equipment=idle: off"]
}

const counted_head = "rows counted\n" + small_head
const cut_short = "the table is cut short: it says 'rows counted', but doesn't end with 'rows N'"

test "rows count as they're written, and blank lines and comments don't" {
  body = "18,idle,off low\n\n# again\n18,idle,low\n"
  closing = each("rows 2", " rows\t02 ", "rows 2 # done", "rows 2#", "rows 2\n\n  # rows 3\n")
  expect rows_of(counted_head + body + closing) == ["temperature=18.0 equipment=idle: low"]
}

test "rows counted is declared once, anywhere among the declarations" {
  var lines = small_head.lines().map(line => Text(line))
  lines.insert(each(0..5), "rows counted  # by the generator")
  head = lines.join("\n") + "\n"
  expect rows_of(head + "18,idle,off\nrows 1").size == 1
  expect problem_with(head + "18,idle,off") == cut_short
  expect problem_with("rows counted\n" + head).ends_with(": this is declared twice")
}

test "a counted table with no closing line is cut short, whatever else it lacks" {
  expect problem_with(each("rows counted", "rows counted\nactions off", counted_head)) == cut_short
  expect problem_with(counted_head + "18,idle,off\n18,idle,low\n# rows 2") == cut_short
}

test "a wrong count is refused, with both numbers" {
  stated = each("0", "1", "3", "20", "18446744073709551618")
  expect problem_with(counted_head + "18,idle,off\n18,idle,off\nrows {stated}")
    == "line 9: the closing line says {stated}, but the number of rows is 2"
}

test "a counted table needs a row too" {
  expect problem_with(counted_head + "rows 0") == "the table lists no states"
}

test "nothing but blank lines and comments follows the closing line" {
  after = each("19,idle,off", "19,idle,off\nrows 2", "rows 1", "rows counted")
  expect problem_with(counted_head + "18,idle,off\nrows 1\n\n{after}")
    == "line 10: only blank lines and comments may follow the closing line"
  expect problem_with(counted_head + "18,idle,off\nrows 1\n# done\r{after}")
    .starts_with("line 9: a carriage return")
}

test "any other line among counted rows is a bad row" {
  line =
    each("rows", "rows +1", "rows 1.0", "rows one", "rows 1 1", "rows1", "rowss 1", "rows counted")
  expect problem_with(counted_head + "18,idle,off\n{line}") == "line 8: expected 3 cells"
  expect problem_with(counted_head + "18,idle,hi") == "line 7: 'hi' isn't a declared action"
}

test "a closing line needs the declaration, and comes after the column names" {
  expect problem_with(small_head + "18,idle,off\nrows 1") == "line 7: expected 3 cells"
  expect problem_with(each("", "rows counted") + "\nrows 0\n" + small_head)
    .starts_with("line 2: expected 'input NAME VALUES'")
}

test "rows may be the name of an input, a label or an action" {
  text = "input rows rows 1\nactions rows\nfallback rows\nrows counted\nrows ,actions\nrows ,rows\n"
  expect rows_of(text + "rows 1") == ["rows=rows: rows"]
}

// Some cuts leave a good row, a smaller count, or a row that starts as a closing line does.
test "wherever a counted table is cut off, it has every row whole or is refused" {
  row_count = each(1..=12)
  end = each("\n", "\r\n", " # rows 1\n\n")
  head = "input k rows 1 2\nactions a ab abc\nfallback a\nk,actions\n"
  rows = List.filled_by(row_count, i => ["rows , a\n", "1,ab abc\n", "2,abc\n"][i % 3]).join("")
  text = samples.counted(head + rows).replace("\n", end)
  for size in 0..=text.size {
    if size < text.size - end.size {
      expect read_table(text[..size]) fails InvalidTable { .. }
    } else {
      expect rows_of(text[..size]) == rows_of(head + rows)
    }
  }
}

test "a ban may be anywhere among the declarations, and isn't a row" {
  var lines = counted_head.lines().map(line => Text(line))
  at = each(0..6)
  lines.insert(at, "never high if equipment is idle, idle or heating # too loud")
  read = read_table(lines.join("\n") + "\n18,idle,off\nrows 1")
  expect read.bans.map(ban => (ban.line_number, ban.action)) == [(at + 1, 2)]
  expect problem_with(small_head + "never high\n18,idle,off") == "line 6: expected 3 cells"
}

test "a bad ban is refused with its own line" {
  (ban, message) = each(
    ("never", "expected 'never ACTION' or 'never ACTION if CONDITIONS', "),
    ("never max", "'max' isn't a declared action"),
    ("never off if hour < 7", "'hour' isn't a declared input"),
    ("never off if temperature >= 18.2", "'18.2' isn't one of the declared values of temperature"),
    ("never off if temperature is 18", "temperature has numbers, so a condition on it needs '<' "),
    ("never off if equipment >= idle", "equipment has labels, so a condition on it needs 'is'"),
    ("never off if temperature < 17", "the ban covers no state"),
    ("never off if equipment is idle#1", "a name can't have a #"),
  )

  expect problem_with("never high\n\n{ban}\n" + small_head + "18,idle,off")
    .starts_with("line 3: {message}")
}

test "a form feed or a Unicode separator doesn't end a line" {
  separator = each("\u{c}", "\u{b}", "\u{85}", "\u{2028}", "\u{2029}")
  expect rows_of("# old:{separator}never off\n{small_head}18,idle,off # old:{separator}19,idle,low")
    == ["temperature=18.0 equipment=idle: off"]
}

test "bans that leave a state no action are refused, whether it's listed or not" {
  expect problem_with("never off\nnever high\n" + small_head + "17,idle,low\n18,idle,off")
    == "no action is left for temperature=18.0 equipment=idle by the bans that cover it: line 1, line 2"

  bans = """
    never off if temperature >= 19 and equipment is heating
    never low if temperature < 18
    never high if temperature >= 18
    never low if temperature >= 20

    """
  expect problem_with(bans + small_head + "18,idle,off")
    == "no action is left for temperature=20.0 equipment=heating by the bans that cover it: line 1, line 3, line 4"
}

test "bans that overlap two at a time needn't leave a state no action" {
  bans = "never a if x is p or q\nnever b if x is q or r\nnever c if x is r or p\n"
  expect problem_with(bans + "input x p q r\nactions a b c\nfallback a\nx,actions\np,b") == "none"
}

test "a table is refused just if its bans leave a state no action, and it names one" (
  sketch: Sketch,
  drawn: List<SketchBan>,
  last: SketchBan,
) {
  shape = each(sketch, sketch.thinned())
  bans = shape.compatible(drawn) + [last]
  messages = shape.states().filter(state => shape.allowed(bans, state).is_empty()).map(state => {
    covering = List.filled_by(bans.size, i => i).filter(i => bans[i].covers(shape, state))
    lines = covering.map(i => "line {i + 1}").join(", ")
    "no action is left for {state.text()} by the bans that cover it: {lines}"
  })

  found = problem_with(shape.text_with(bans))
  expect if messages.is_empty() { found == "none" } else { messages.has(found) }
}
