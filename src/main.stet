// The files and the exit codes. The conversions themselves use no ports.
import cli
import io
import system
import ./command { Job }
import ./convert { Converted }
import ./refusal { Refusal }

type Failure =
  | refused(file: Text, reason: Refusal)
  | unreadable(io.Error)
  | unwritable(io.Error)
  | output_is_input
  | output_is_borrowed

// `run` is the only way to an output, so its claims cover the whole program.
claim never uses files except [files.read, io.save_or_print]
claim never uses io.save_or_print except [run]
claim never uses Stdout except [io.save_or_print, cli.read, cli.report]  // The last two give help.

fn main() -> u8 {
  job = command.read_job() catch e { return cli.report(e) }
  run(job) catch failure {
    return match failure {
      :refused(file, refusal) => report(1, "{file}: {refusal.message()}")
      :unreadable(e) => report(2, "can't read {e}")
      :unwritable(e) => report(3, "can't write {e}")
      :output_is_input => report(2, "--out names the input file")
      :output_is_borrowed => report(2, "--out names the --header file")
    }
  }

  0
}

fn run(job: Job) {
  // A file that's refused produces no output.
  claim before io.save_or_print(_, _) {
    convert.run returned _ or convert.run_in_unit returned _ or convert.run_amended returned _
  }

  // The input's file is never overwritten, whether it's named or redirected.
  claim before io.save_or_print(out, _) {
    if out is some(target) {
      match job.input?.path() {
        some(source) => io.is_same_file(source, target) returned false
        none => is_apart_from_stdin(target)
      }
    }
  }

  // Nor is the borrowed file.
  claim before io.save_or_print(out, _) {
    if out is some(target) and job.conversion is :from_csv_borrowing(file, _) {
      io.is_same_file(file.path(), target) returned false
    }
  }

  output = read_and_convert(job) catch Refusal(e) { fail Failure.refused(input_name(job), e) }
  io.save_or_print(job.out, add => add(output.bytes)) catch e { fail Failure.unwritable(e) }
  for change in output.changes { say("{input_name(job)}: {change.message()}") }
}

// The system has said that standard input is a stream, or that its file isn't the one at this path.
spec fn is_apart_from_stdin(target: Path) -> Bool {
  io.open_stdin returned none
    or io.stat(target) returned none
    or last io.stat(target) returned some(found)
      and last io.File.stat returned source
      and not found.is_same_file(source)
}

fn read_and_convert(job: Job) -> Converted {
  match job.conversion {
    :to_csv => convert.run(:to_csv, read_input(job), job.required)
    :to_csv_in(unit) => convert.run_in_unit(read_input(job), unit, job.required)
    :from_csv => convert.run(:from_csv, read_input(job), job.required)
    :from_csv_setting(settings) =>
      convert.run_amended(read_input(job), none, settings, job.required)
    :from_csv_borrowing(file, settings) => {
      lender = read_guarded(:named(file.path()), job.out, :output_is_borrowed)
      input = read_input(job)
      borrowed = convert.borrow(lender) catch e { fail Failure.refused(file.text(), e) }
      convert.run_amended(input, borrowed, settings, job.required)
    }
  }
}

fn read_input(job: Job) -> List<u8> {
  source = Source.open(job.input?.path()) catch e { fail Failure.unreadable(e) }
  read_guarded(source, job.out, :output_is_input)
}

// Every file is read through here, so that --out can't overwrite any of them.
fn read_guarded(source: Source, out: Path?, take if_overwritten: Failure) -> List<u8> {
  bytes = source.read_all() catch e { fail Failure.unreadable(e) }
  if out is some(target) {
    is_same = source.is_at(target) catch e { fail Failure.unwritable(e) }
    if is_same { fail if_overwritten }
  }

  bytes
}

// Standard input is a file after `< FILE`, and a stream if it's a pipe or a terminal.
type Source = named(Path) | redirected(io.File) | stream

fn Source.open(path: Path?) -> Source {
  if path is some(named) { return :named(named) }
  if io.open_stdin() is some(file) { :redirected(file) } else { :stream }
}

fn Source.read_all(self) -> List<u8> {
  match self {
    :named(path) => io.reader(path).read_all()
    :redirected(file) => file.read_all()
    :stream => io.stdin().read_all()
  }
}

fn Source.is_at(self, target: Path) -> Bool {
  match self {
    :named(path) => io.is_same_file(path, target)
    :redirected(file) => io.stat(target) is some(found) and found.is_same_file(file.stat())
    :stream => false
  }
}

fn input_name(job: Job) -> Text { job.input?.text() else "standard input" }

fn say(message: Str) { Log.line("emsa: {system.unquoted_line(message)}") }

fn report(exit_code: u8, message: Str) -> u8 {
  say(message)
  exit_code
}
