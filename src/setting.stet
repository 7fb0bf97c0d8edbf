// The header values that the user gives with --set.
import system
import ./header { Entry, is_checksum, is_marker }
import ./header_text { is_carried }
import ./layout
import ./required { parse_keyword }

// It's kept as the line that's added if the header doesn't have the keyword.
pub type Setting { pub readonly entry: Entry }
  claim is_carried(@entry.keyword) and not layout.corrected_keywords().has(@entry.keyword)

pub table SettingFault | message: LogLine {
  no_equals_sign       | "--set takes KEYWORD=VALUE"
  line_break           | "--set can't include a line break"
  not_a_keyword        | "--set takes one keyword, without a unit, before the ="
  repeated             | "--set gives a keyword twice"
  describes_data       | "--set can't set NPOINTS, NCOLUMNS, DATATYPE, XPERCHAN or OFFSET"
  not_carried          | "--set can't set SPECTRUM, ENDOFDATA or a checksum"
}

// The data decides these.
const data_keywords: List<Text> = ["NPOINTS", "NCOLUMNS", "DATATYPE", "XPERCHAN", "OFFSET"]

// Reads settings such as "title=Copper, net" and "##STAGE=tilt=15".
pub fn parse_all(arguments: [Text]) -> List<Setting> {
  var settings = List<Setting>()
  for argument in arguments {
    setting = parse(argument)
    if settings.any(earlier => earlier.entry.keyword == setting.entry.keyword) {
      fail SettingFault.repeated
    }

    settings.push(setting)
  }

  settings
}

fn parse(argument: Str) -> Setting {
  if argument.has('\n') or argument.has('\r') { fail SettingFault.line_break }
  (name, some(value)) = argument.cut('=') else fail SettingFault.no_equals_sign
  keyword = parse_keyword(name) else fail SettingFault.not_a_keyword
  entry = Entry.padded(keyword, value) else fail SettingFault.not_a_keyword
  if data_keywords.has(entry.keyword) { fail SettingFault.describes_data }
  if is_marker(entry.keyword) or is_checksum(entry.keyword) { fail SettingFault.not_carried }
  Setting { entry }
}

pub fn Setting.is_ascii(self) -> Bool { @entry.line().is_ascii() }

// In an argument, a byte that isn't UTF-8 arrives as an escape, which mustn't end up in a file.
pub fn Setting.is_utf8(self) -> Bool { system.raw_name_bytes(@entry.line()) == @entry.line() }
