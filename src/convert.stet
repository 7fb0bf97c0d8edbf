// Whole conversions, from one file's bytes to another's.
part round_trip

import ./amend
import ./emsa
import ./emsa_text
import ./energy_unit { Unit }
import ./header { Header }
import ./header_text
import ./layout { Change }
import ./number
import ./numeral
import ./refusal { Refusal }
import ./required { Required }
import ./rescale
import ./setting { Setting }
import ./sheet
import ./sheet_text
import ./spectrum { Point, Spectrum }
import ./unit_text

pub type Direction = to_csv | from_csv

pub data Converted { bytes: List<u8>, changes: List<Change> = [] }

pub fn run(direction: Direction, input: [u8], required: Required) -> Converted {
  spec source = decode(input).0
  claim succeeds == match direction {
    :to_csv => emsa_text.is_acceptable(emsa_text.lines_in(source), required)
    :from_csv =>
      sheet_text.is_csv(source) and sheet_text.is_acceptable(sheet_text.rows_in(source), required)
  }

  claim if succeeds and direction is :to_csv and is_utf8(input) {
    result.bytes == sheet.write(emsa.read(source, required))
  }

  claim if succeeds and direction is :from_csv and is_utf8(input) {
    result.bytes
      == emsa.write(sheet.read(source, required), layout.choose(sheet.read(source, required)))
  }

  (text, encoding) = decode(input)
  match direction {
    :to_csv => Converted { bytes: encode(sheet.write(emsa.read(text, required)), encoding) }
    :from_csv => {
      read = sheet.read(text, required)
      chosen = layout.choose(read)
      Converted { bytes: encode(emsa.write(read, chosen), encoding), changes: chosen.changes }
    }
  }
}

// Converts an EMSA/MAS file to a CSV whose energies are in the unit that --unit asks for.
pub fn run_in_unit(input: [u8], unit: Unit, required: Required) -> Converted {
  spec source = decode(input).0
  spec lines = emsa_text.lines_in(source)
  claim succeeds
    == (emsa_text.is_acceptable(lines, required)
      and rescale.can_be_in(unit, emsa_text.header(lines)))
  claim if succeeds and is_utf8(input) {
    result.bytes == sheet_in_unit(emsa.read(source, required), unit)
  }

  (text, encoding) = decode(input)
  Converted { bytes: encode(sheet_in_unit(emsa.read(text, required), unit), encoding) }
}

fn sheet_in_unit(take original: Spectrum, unit: Unit) -> Text {
  (converted, is_rescaled) = rescale.in_unit(original, unit)
  sheet.write(converted, if is_rescaled { unit } else { none })
}

// All that's kept of the file that --header names. It has none of that file's points.
pub type Borrowed { header: Header, encoding: Encoding }
  claim header_text.is_usable(@header.lines())

pub fn borrow(file: [u8]) -> Borrowed {
  spec lines = emsa_text.lines_in(decode(file).0)
  claim succeeds == emsa_text.is_acceptable(lines, Required.nothing())
  claim if succeeds { result.header.lines() == emsa_text.header(lines) }
  claim if succeeds and is_utf8(file) { result.encoding is :utf8 }

  (text, encoding) = decode(file)
  Borrowed { header: emsa.read(text, Required.nothing()).header, encoding }
}

// Converts a CSV under the header that --header and --set ask for.
pub fn run_amended(
  input: [u8],
  borrowed: Borrowed?,
  settings: [Setting],
  required: Required,
) -> Converted {
  spec source = decode(input).0
  claim if borrowed is not none and sheet_text.header_size(sheet_text.rows_in(source)) > 0 { fails }
  claim if succeeds and is_utf8(input) and (borrowed?.encoding else :utf8) is :utf8 {
    (amended, chosen) = amend.spectrum_of(sheet.parse(source), borrowed?.header, settings, required)
    result.bytes == emsa.write(amended, chosen)
  }

  (text, input_encoding) = decode(input)
  rows = sheet.parse(text)
  if borrowed is not none and rows.has_header_rows() { fail Refusal.has_header_rows }

  // Only header lines can have more than ASCII, so the output has the encoding of their file.
  encoding = borrowed?.encoding else if rows.has_header_rows() { input_encoding } else { :utf8 }
  if encoding is :latin1 and settings.first_where(given => not given.is_ascii()) is some(given) {
    fail Refusal.setting_not_ascii(given.entry.keyword)
  }

  if not settings.all(given => given.is_utf8()) { fail Refusal.setting_not_utf8 }

  (amended, chosen) = amend.spectrum_of(rows, borrowed?.header, settings, required)
  Converted { bytes: encode(emsa.write(amended, chosen), encoding), changes: chosen.changes }
}

// Instruments write signs such as µ in whatever encoding their computer had. Any bytes can be read
// as Latin-1, and writing them back the same way leaves them untouched.
type Encoding = utf8 | latin1

fn decode(input: [u8]) -> (Text, Encoding) {
  claim if is_utf8(input) {
    result.0 == (input.strip_prefix("\u{feff}") else input) and result.1 is :utf8
  }

  bytes = input.strip_prefix("\u{feff}") else input
  if bytes.utf8() is some(text) { (text, :utf8) } else { (Text.from_latin1(bytes), :latin1) }
}

// All that a conversion adds to a Latin-1 header is ASCII, so every character fits the encoding.
fn encode(take text: Text, encoding: Encoding) -> List<u8> {
  match encoding {
    :utf8 => text.into_bytes()
    :latin1 => text.char_list().map(char => u8(Int(char)))
  }
}
