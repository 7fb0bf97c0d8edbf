// The files and helpers that several subjects share.
import server/scenarios { CommandResult }
import ../main { with_files }

pub const counts_msa: Str = embed "../../samples/counts.msa"
pub const counts_csv: Str = embed "../../samples/counts.csv"
pub const pairs_msa: Str = embed "../../samples/pairs.msa"

pub fn with_samples(scene: fn()) {
  with_files([("counts.msa", counts_msa), ("counts.csv", counts_csv)], scene)
}

pub fn msa_of(header: Str, data: Str) -> Text {
  "{header}\n#SPECTRUM    : Spectral Data Starts Here\n{data}\n#ENDOFDATA   : \n"
}

pub fn csv_of(header: Str, rows: Str) -> Text {
  header.lines().map(line => line.replace_first(":", ",:") + "\n").join("") + rows
}

// An EMSA/MAS file is written with these line endings.
pub fn with_crlf(text: Str) -> Text { text.replace("\n", "\r\n") }

pub fn refused(reason: Str) -> CommandResult {
  CommandResult { exit_code: 1, stderr: "emsa: standard input: {reason}\n" }
}

// The three channels around nickel's peak.
pub const nickel_header = """
  #FORMAT      : EMSA/MAS Spectral Data File
  #VERSION     : 1.0
  #TITLE       : NiO
  #DATE        : 06-JAN-2027
  #TIME        : 12:00
  #OWNER       : Lab
  #NPOINTS     : 3.
  #NCOLUMNS    : 1.
  #XUNITS      : eV
  #YUNITS      : counts
  #DATATYPE    : Y
  #XPERCHAN    : 10.
  #OFFSET      : 7460.
  """

pub fn nickel_with_offset(lines: Str) -> Text {
  nickel_header.replace("#OFFSET      : 7460.", lines)
}

pub fn nickel_msa(header: Str) -> Text { msa_of(header, "12,\n5034,\n503,") }

pub const kev_rows = "7.46,12\n7.47,5034\n7.48,503\n"

pub const oxygen_header = """
  #NPOINTS     : 3
  #XUNITS      : eV
  #DATATYPE    : Y
  #XPERCHAN    : 0.1
  #OFFSET      : 531.8
  """

pub fn oxygen_msa(header: Str) -> Text { msa_of(header, "4066., 3996., 5015.,") }

pub const zero_loss_header = """
  #FORMAT      : EMSA/MAS Spectral Data File
  #VERSION     : 1.0
  #TITLE       : Zero loss
  #DATE        : 07-JAN-2027
  #TIME        : 09:30
  #OWNER       : lab
  #NPOINTS     : 4.
  #NCOLUMNS    : 3.
  #XUNITS      : eV
  #YUNITS      : counts
  #DATATYPE    : Y
  #XPERCHAN    : 2.5E-01
  #OFFSET      : -0.5
  """

pub const zero_loss_counts = "12., 9.1E+03, 88000.,\n8950.,"

pub const zero_loss_msa: Text = with_crlf(msa_of(zero_loss_header, zero_loss_counts))

pub const net_csv = "keV,Net\n7.46,266.5\n7.47,736.0\n7.48,250.5\n"
