// Whole conversions, from one file's bytes to another's.
import ./emsa
import ./layout { Change }
import ./required { Required }
import ./sheet

pub type Direction = to_csv | from_csv

pub data Converted { bytes: List<u8>, changes: List<Change> = [] }

pub fn run(direction: Direction, input: [u8], required: Required) -> Converted {
  (text, encoding) = decode(input)
  match direction {
    :to_csv => Converted { bytes: encode(sheet.write(emsa.read(text, required)), encoding) }
    :from_csv => {
      (written, changes) = emsa.write(sheet.read(text, required))
      Converted { bytes: encode(written, encoding), changes }
    }
  }
}

// Instruments write signs such as µ in whatever encoding their computer had. Any bytes can be read
// as Latin-1, and writing them back the same way leaves them untouched.
type Encoding = utf8 | latin1

fn decode(input: [u8]) -> (Text, Encoding) {
  bytes = input.strip_prefix("\u{feff}") else input
  if bytes.utf8() is some(text) { (text, :utf8) } else { (Text.from_latin1(bytes), :latin1) }
}

// All that a conversion adds to its input is ASCII, so every character fits the encoding.
fn encode(take text: Text, encoding: Encoding) -> List<u8> {
  match encoding {
    :utf8 => text.into_bytes()
    :latin1 => text.char_list().map(char => u8(Int(char)))
  }
}
