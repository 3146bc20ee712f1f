// The safetable command. Only this module reads or writes anything.

import cli
import io
import system
import ./action_table { ActionTable }
import ./audit { Mismatch }
import ./compile
import ./declarations
import ./image { InvalidImage }
import ./invalid_table { InvalidTable }
import ./policy { Policy }
import ./readings { Columns, InvalidReadings }
import ./routes
import ./safety
import ./schema { NotALabel, NotANumber }
import ./search { Effort }
import ./table_reader
import ./wording

// The only thing that's ever saved is an image that has passed its check.
claim before io.save(_, saved, _) {
  any compile.compile(_, _) returned packed { packed == saved }
}

// It goes where the command line says, and is safe for the table that the command line names.
claim before io.save(out, saved, _) {
  any cli.read<Command>(_, _, _, _, _) returned command {
    command is :build(table_file, options)
      and out == options.out.path()
      and any read_table(path) returned source {
        path == table_file.path()
          and image.decode(saved).schema == source.schema
          and declarations.is_schema_declared(source.lines, source.schema)
          and safety.keeps_rows(image.decode(saved), source.schema, source.lines)
          and safety.keeps_bans(image.decode(saved), source.schema, source.lines)
      }
  }
}

// It never takes the place of a table.
claim before io.save(out, _, _) { holds_table(out) returned false }

claim never uses files except [files.read, io.save]

// Shrinks a thermostat's table of acceptable actions into a tiny decision graph.
type Command =
  | build(table_file: cli.FileOrDash, Build)  // write a table's image, and report on it
  | check(table_file: cli.FileOrDash, image: cli.File)  // try an existing image against a table
  | explain(image: cli.File, readings: List<Text>)  // show the tests for readings such as hour=7
  | rules(image: cli.File, action: Text)  // list the conditions that lead to an action
  | lookup(image: cli.File)  // print the action for each line of CSV on standard input

data Build {
  out: cli.File,       // where to write the image
  effort: Effort = 1,  // how long to search for a smaller image, in units of a few seconds
}

Command is cli.Cli
Build is cli.Cli { out as "-o --out IMAGE" }

type OutputIsTable {}
type UnknownAction { name: Text }
type InvalidLine { line_number: Int, problem: Text }

fn read_table(path: Path?) -> ActionTable {
  claim before io.reader_or_stdin(opened) { opened == path }
  claim if succeeds {
    io.Reader.each_line returned _ and io.Reader.each_line never failed
  }

  var reader = table_reader.Reader()
  spec var lines = List<List<u8>>()
  io.reader_or_stdin(path).each_line(line => {
    // No line is skipped or changed.
    invariant reader.lines == lines

    spec lines += [line]
    reader.add_line(line)
  })

  source = reader.finish()

  // The table has every line of the input.
  prove source.lines == lines
  source
}

// It goes by how the file starts, since a table that's piped in has no path to compare.
fn holds_table(path: Path) -> Bool {
  if io.stat(path)?.kind is not some(:file) { return false }

  // A file that can only be written, as a driver's may be, isn't one that a table is read from.
  var reader = io.reader(path) catch io.Error { reason: :denied, .. } { return false }
  while reader.read_line() is some(line) {
    if first_word(line) is some(word) { return declarations.is_keyword(word) }

    // If a table's lines end in carriage returns, this comment may have swallowed them all.
    for part in line.split('\r') {
      if first_word(part) is some(word) and declarations.is_keyword(word) { return true }
    }
  }

  false
}

fn first_word(line: [u8]) -> [u8]? { line.cut('#').0.words().first() }

fn build(table_path: Path?, out: Path, effort: Effort) {
  // The report is on the image that was saved.
  claim before print_report(text, _) {
    any io.save(_, saved, _) returned _ {
      any read_table(_) returned source {
        text == wording.build_report(source, image.decode(saved), saved.size)
      }
    }
  }

  if holds_table(out) { fail OutputIsTable {} }

  source = read_table(table_path)
  packed = compile.compile(source, effort)
  report = wording.build_report(source, image.decode(packed), packed.size)
  is_stdout_taken = io.is_same_file(out, "/dev/stdout")
  io.save(out, packed)
  print_report(report, is_stdout_taken)
  for warning in wording.fallback_warnings(source) { warn(warning) }
}

fn warn(warning: Str) { io.print_error("safetable: warning: {warning}") }

// On standard output after the image, it would become part of the image.
fn print_report(report: Str, is_stdout_taken: Bool) {
  claim before Console.print(text) { text == report }
  claim before io.print_error(text) { text == report }

  if is_stdout_taken { io.print_error(report) } else { Console.print(report) }
}

// Returns the exit code.
fn check(table_path: Path?, image_path: Path) -> u8 {
  // It says `safe`, and exits with 0, just if that file's image is safe for that table.
  claim if succeeds {
    any read_table(path) returned source {
      any io.read(opened, _) returned packed {
        is_safe = audit.is_safe(source, image.decode(packed))
        path == table_path
          and opened == image_path
          and (io.printed() == "safe\n".bytes) == is_safe
          and (result == 0) == is_safe
      }
    }
  }

  claim never uses files except [files.read]

  source = read_table(table_path)
  offenses = audit.offenses(source, image.decode(io.read(image_path)))
  io.write_stdout(wording.verdict(source.schema, offenses))
  if offenses.is_empty() { 0 } else { 1 }
}

fn explain(image_path: Path, arguments: [Text]) {
  // It prints the explanation of what that file's image decides for those arguments.
  claim before io.write_stdout(text) {
    any io.read(path, _) returned packed {
      policy = image.decode(packed)
      values = readings.from_arguments(policy, arguments)
      path == image_path
        and text == wording.explanation(policy, values, policy.decide(values)).bytes
    }
  }

  claim if succeeds { io.write_stdout.calls.size == 1 }
  claim Console.print never called

  policy = image.decode(io.read(image_path))
  values = readings.from_arguments(policy, arguments)
  io.write_stdout(wording.explanation(policy, values, policy.decide(values)))
}

fn list_rules(image_path: Path, name: Str) {
  policy = image.decode(io.read(image_path))
  action = policy.schema.actions.find(name) else fail UnknownAction { name }
  routes.each_route_to(policy, action, spans => Console.print(wording.rule(policy.schema, spans)))
  if action == policy.schema.fallback { Console.print("any reading outside its range") }
}

spec fn printed_warning_of(name: Str) -> Bool {
  any io.print_error(text) returned _ { text.contains(": {name}=") }
}

fn look_up_lines(image_path: Path) {
  claim before Policy.decide(used, _) {
    any io.read(path, _) returned packed { path == image_path and used == image.decode(packed) }
  }

  policy = image.decode(io.read(image_path))
  var header: Columns? = none, line_number = 0, warned = Set<Text>()
  io.each_stdin_line(line => {
    // The first line names the columns. Each later one prints the action that's decided for it.
    claim if succeeds {
      if old header is some(columns) {
        header == old header
          and io.printed()
            == policy.schema.actions[policy.decide(columns.readings(policy, line)).action].bytes
              + ['\n']
      } else {
        header == Columns(policy, line) and Console.print never called
      }
    }

    // No action is printed until each input that's out of range has been warned of.
    claim before Console.print(_) {
      every Policy.decide(used, values) returned _ {
        every i, input in used.schema.inputs {
          if i < values.size and input.is_outside(values[i]) {
            (old warned).has(input.name) or printed_warning_of(input.name)
          }
        }
      }
    }

    claim every name in warned { (old warned).has(name) or printed_warning_of(name) }

    line_number += 1
    {
      if header is some(columns) {
        values = columns.readings(policy, line)
        decision = policy.decide(values)

        // The warnings come first, since printing ends the run if its pipe is closed.
        if decision.reason is :out_of_range(inputs) {
          warn_once(policy, inputs, values, line_number, edit warned)
        }

        Console.print(policy.schema.actions[decision.action])
      } else {
        header = Columns(policy, line)
      }
    } catch e {
      fail InvalidLine { line_number, problem: "{e}" }
    }
  })
}

fn warn_once(
  policy: Policy,
  inputs: [Size],
  values: [Str],
  line_number: Int,
  edit warned: Set<Text>,
) {
  claim every i in inputs {
    (old warned).has(policy.schema.inputs[i].name)
      or printed_warning_of(policy.schema.inputs[i].name)
  }

  claim every name in warned { (old warned).has(name) or printed_warning_of(name) }

  for i in inputs {
    input = policy.schema.inputs[i]
    if warned.has(input.name) { continue }
    warn(wording.range_warning(line_number, input, values[i]))
    warned.add(input.name)
  }
}

// Returns the exit code.
fn run(command: Command) -> u8 {
  match command {
    :build(source, options) => build(source.path(), options.out.path(), options.effort)
    :check(source, file) => return check(source.path(), file.path())
    :explain(file, arguments) => explain(file.path(), arguments)
    :rules(file, action) => list_rules(file.path(), action)
    :lookup(file) => look_up_lines(file.path())
  }

  0
}

fn report_error(exit_code: u8, message: Str) -> u8 {
  io.report(exit_code, "safetable: {system.unquoted_line(message)}")
}

fn main() -> u8 {
  command = cli.read<Command>("safetable") catch e { return cli.report(e) }
  run(command) catch failure {
    match failure {
      InvalidTable(e) => report_error(1, "{e}")
      InvalidImage(e) => report_error(1, "can't use the image: {e.message}")
      Mismatch(e) => report_error(1, "{e}")
      InvalidReadings(e) => report_error(1, "{e}")
      NotANumber(e) => report_error(1, "{e}")
      NotALabel(e) => report_error(1, "{e}")
      InvalidLine(e) => report_error(1, "line {e.line_number}: {e.problem}")
      UnknownAction(e) => report_error(1, "the image has no action named '{e.name}'")
      OutputIsTable(_) => report_error(2, "the image would overwrite a table")
      io.Error(e) => report_error(2, "{e}")
    }
  }
}
