// Reads the command line, and checks all of it before any file is touched.
import cli
import ./energy_unit { Unit }
import ./required { Required }
import ./setting { Setting }

// Converts EMSA/MAS spectrum files to CSV and back.
type Command =
  | to_csv(Options, UnitOptions)      // convert an EMSA/MAS file to CSV
  | from_csv(Options, HeaderOptions)  // convert CSV back to an EMSA/MAS file

data Options {
  file: cli.FileOrDash?,  // the file to convert, or standard input if there's none
  out: cli.FileOrDash?,  // where to write, in place of standard output
  required: Text?,  // the keywords that the file must have, in order, in place of the standard ones
}

data UnitOptions {
  unit: Text?,  // give the energies in eV or keV
}

data HeaderOptions {
  header: cli.File?,  // an EMSA/MAS file whose header to borrow, if the CSV has none
  set: List<Text>,    // give a keyword this value, adding its line if there's none
}

Command is cli.Cli

Options is cli.Cli {
  file as "FILE", out as "-o --out FILE", required as "-r --required KEYWORD,..."
}

UnitOptions is cli.Cli { unit as "--unit UNIT" }

HeaderOptions is cli.Cli { header as "--header FILE", set as "--set KEYWORD=VALUE" }

// What the command line asks for.
pub data Job {
  conversion: Conversion,
  required: Required,
  input: cli.File?,  // It's none for standard input.
  out: Path?,        // It's none for standard output.
}

pub type Conversion =
  | to_csv
  | to_csv_in(Unit)
  | from_csv
  | from_csv_setting(List<Setting>)
  | from_csv_borrowing(cli.File, List<Setting>)

pub fn read_job() -> Job {
  match cli.read<Command>("emsa") {
    :to_csv(options, for_unit) => {
      conversion = for_unit.conversion()
      options.job(conversion, options.required_keywords())
    }
    :from_csv(options, for_header) => {
      required = options.required_keywords()
      options.job(for_header.conversion(), required)
    }
  }
}

fn Options.job(self, take conversion: Conversion, take required: Required) -> Job {
  Job { conversion, required, input: @file?.file(), out: @out?.path() }
}

fn Options.required_keywords(self) -> Required {
  list = @required else return Required.standard()
  Required.parse(list) catch e { fail cli.invalid("emsa", e.message) }
}

fn UnitOptions.conversion(self) -> Conversion {
  name = @unit else return :to_csv
  :to_csv_in(Unit.parse(name) else fail cli.invalid("emsa", "--unit takes eV or keV"))
}

fn HeaderOptions.conversion(self) -> Conversion {
  settings = setting.parse_all(@set) catch e { fail cli.invalid("emsa", e.message) }
  if @header is some(file) { return :from_csv_borrowing(file, settings) }
  if settings.is_empty() { :from_csv } else { :from_csv_setting(settings) }
}
