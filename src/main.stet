// The command line, the files and the exit codes. The conversions themselves use no ports.
import cli
import io
import system
import ./convert { Direction }
import ./energy_unit { Unit }
import ./refusal { Refusal }
import ./required { Required }
import ./setting { Setting }

// Converts EMSA/MAS spectrum files to CSV and back.
type Command =
  | to_csv(Options, UnitOptions)      // convert an EMSA/MAS file to CSV
  | from_csv(Options, HeaderOptions)  // convert CSV back to an EMSA/MAS file

data Options {
  file: cli.FileOrDash?,  // the file to convert, or standard input if there's none
  out: cli.FileOrDash?,  // where to write, in place of standard output
  required: Text?,  // the keywords that the file must have, in order, in place of the standard ones
}

data UnitOptions {
  unit: Text? = none,  // give the energies in eV or keV
}

data HeaderOptions {
  header: cli.File? = none,  // an EMSA/MAS file whose header to borrow, if the CSV has none
  set: List<Text> = [],      // give a keyword this value, adding its line if there's none
}

Command is cli.Cli

Options is cli.Cli {
  file as "FILE", out as "-o --out FILE", required as "-r --required KEYWORD,..."
}

UnitOptions is cli.Cli { unit as "--unit UNIT" }

HeaderOptions is cli.Cli { header as "--header FILE", set as "--set KEYWORD=VALUE" }

type Failure =
  | refused(file: Text, reason: Refusal)
  | unreadable(io.Error)
  | unwritable(io.Error)
  | output_is_input
  | output_is_borrowed

// Standard input is a file after `< FILE`, and a stream if it's a pipe or a terminal.
type Input = named(Path) | redirected(io.File) | stream

fn Input.open(path: Path?) -> Input {
  if path is some(named) { return :named(named) }
  if io.open_stdin() is some(file) { :redirected(file) } else { :stream }
}

fn Input.read_all(self) -> List<u8> {
  match self {
    :named(path) => io.reader(path).read_all()
    :redirected(file) => file.read_all()
    :stream => io.stdin().read_all()
  }
}

fn Input.is_at(self, target: Path) -> Bool {
  match self {
    :named(path) => io.is_same_file(path, target)
    :redirected(file) => io.stat(target) is some(found) and found.is_same_file(file.stat())
    :stream => false
  }
}

// `run` is the only way to an output, so its claims cover the whole program.
claim never uses files except [files.read, io.save_or_print]
claim never uses io.save_or_print except [run]
claim never uses Stdout except [io.save_or_print, cli.read, cli.report]  // The last two give help.

fn run(
  direction: Direction,
  required: Required,
  unit: Unit?,
  header_file: cli.File?,
  settings: [Setting],
  options: Options,
) {
  // A file that's refused produces no output.
  claim before io.save_or_print(_, _) {
    convert.run returned _ or convert.run_in_unit returned _ or convert.run_amended returned _
  }

  // The input's file is never overwritten, whether it's named or redirected.
  claim before io.save_or_print(out, _) {
    if out is some(target) {
      match options.file?.path() {
        some(source) => io.is_same_file(source, target) returned false
        none => is_apart_from_stdin(target)
      }
    }
  }

  // Nor is the borrowed file.
  claim before io.save_or_print(out, _) {
    if out is some(target) and header_file is some(file) {
      io.is_same_file(file.path(), target) returned false
    }
  }

  lender = header_file.map(file => (Text(file.text()), read_header_file(file, options.out?.path())))
  input = Input.open(options.file?.path()) catch e { fail Failure.unreadable(e) }
  bytes = input.read_all() catch e { fail Failure.unreadable(e) }
  if options.out?.path() is some(target) {
    is_same = input.is_at(target) catch e { fail Failure.unwritable(e) }
    if is_same { fail Failure.output_is_input }
  }

  borrowed = if lender is some((name, contents)) {
    convert.borrow(contents) catch e { fail Failure.refused(name, e) }
  } else {
    none
  }

  output = {
    if unit is some(wanted) {
      convert.run_in_unit(bytes, wanted, required)
    } else if borrowed is none and settings.is_empty() {
      convert.run(direction, bytes, required)
    } else {
      convert.run_amended(bytes, borrowed, settings, required)
    }
  } catch e {
    fail Failure.refused(input_name(options), e)
  }

  io.save_or_print(options.out?.path(), add => add(output.bytes)) catch e {
    fail Failure.unwritable(e)
  }

  for change in output.changes { say("{input_name(options)}: {change.message()}") }
}

fn read_header_file(file: cli.File, out: Path?) -> List<u8> {
  bytes = io.reader(file.path()).read_all() catch e { fail Failure.unreadable(e) }
  if out is some(target) {
    is_same = io.is_same_file(file.path(), target) catch e { fail Failure.unwritable(e) }
    if is_same { fail Failure.output_is_borrowed }
  }

  bytes
}

// The system has said that standard input is a stream, or that its file isn't the one at this path.
spec fn is_apart_from_stdin(target: Path) -> Bool {
  io.open_stdin returned none
    or io.stat(target) returned none
    or last io.stat(target) returned some(found)
      and last io.File.stat returned source
      and not found.is_same_file(source)
}

fn required_keywords(options: Options) -> Required {
  if options.required is some(list) { Required.parse(list) } else { Required.standard() }
}

fn input_name(options: Options) -> Text { options.file?.file()?.text() else "standard input" }

fn say(message: Str) { Log.line("emsa: {system.unquoted_line(message)}") }

fn report(exit_code: u8, message: Str) -> u8 {
  say(message)
  exit_code
}

fn main() -> u8 {
  command = cli.read<Command>("emsa") catch e { return cli.report(e) }
  (direction, options, unit_options, header_options) = match command {
    :to_csv(given, for_unit) => (Direction.to_csv, given, for_unit, HeaderOptions {})
    :from_csv(given, for_header) => (Direction.from_csv, given, UnitOptions {}, for_header)
  }

  unit: Unit? = if unit_options.unit is some(name) {
    Unit.parse(name) else return cli.report(cli.invalid("emsa", "--unit takes eV or keV"))
  } else {
    none
  }

  required = required_keywords(options) catch e {
    return cli.report(cli.invalid("emsa", e.message))
  }

  settings = setting.parse_all(header_options.set) catch e {
    return cli.report(cli.invalid("emsa", e.message))
  }

  run(direction, required, unit, header_options.header, settings, options) catch failure {
    return match failure {
      :refused(file, refusal) => report(1, "{file}: {refusal.message()}")
      :unreadable(e) => report(2, "can't read {e}")
      :unwritable(e) => report(3, "can't write {e}")
      :output_is_input => report(2, "--out names the input file")
      :output_is_borrowed => report(2, "--out names the --header file")
    }
  }

  0
}
