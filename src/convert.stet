// Whole conversions, from one file's bytes to another's.
import ./emsa
import ./required { Required }
import ./sheet

pub fn to_csv(input: [u8], required: Required) -> List<u8> {
  (text, encoding) = decode(input)
  encode(sheet.write(emsa.read(text, required)), encoding)
}

// Instruments write signs such as µ in whatever encoding their computer had. Any bytes can be read
// as Latin-1, and writing them back the same way leaves them untouched.
type Encoding = utf8 | latin1

fn decode(input: [u8]) -> (Text, Encoding) {
  bytes = input.strip_prefix("\u{feff}") else input
  if bytes.utf8() is some(text) { (text, :utf8) } else { (Text.from_latin1(bytes), :latin1) }
}

// All that a conversion adds to its input is ASCII, so every character fits the encoding.
fn encode(take text: Text, encoding: Encoding) -> List<u8> {
  match encoding {
    :utf8 => text.into_bytes()
    :latin1 => text.char_list().map(char => u8(Int(char)))
  }
}
