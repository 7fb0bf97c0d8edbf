// Giving the energies in eV or keV, with to-csv --unit.
import server/scenarios { CommandResult, run_command, write_file }
import ./fixtures {
  counts_msa, csv_of, msa_of, nickel_msa, nickel_with_offset, oxygen_header, oxygen_msa, refused,
  with_samples, zero_loss_msa,
}

const loss_header = """
  #FORMAT      : EMSA/MAS Spectral Data File
  #VERSION     : 1.0
  #TITLE       : Nickel K
  #DATE        : 06-JAN-2027
  #TIME        : 09:30
  #OWNER       : lab
  #NPOINTS     : 4.
  #NCOLUMNS    : 2.
  #XUNITS      : Energy Loss (eV)
  #YUNITS      : counts per eV
  #DATATYPE    : Y
  #XPERCHAN    : 2.50
  #OFFSET      : 995.0
  #CHOFFSET    : -398
  #BEAMKV   -kV: 120.0
  """

test "--unit rescales counts alone, and nothing is reported" with scenarios {
  header = loss_header.replace("(eV)", "(keV)").replace("2.50", "0.0025").replace("995.0", "0.995")
  rows = "energy (keV),count\n0.995,4066.\n0.9975,3996.\n1,1.204E+03\n1.0025,0.50\n"
  with_samples(() => {
    write_file("nickel.msa", msa_of(loss_header, "4066., 3996.,\n1.204E+03, 0.50,"))
    expect run_command("to-csv nickel.msa --unit keV")
      == CommandResult { stdout: csv_of(header, rows) }
  })
}

test "--unit rescales pairs without rounding, in any case" with scenarios {
  header = """
    #NPOINTS     : 5
    #XUNITS      : KEV
    #DATATYPE    : XY
    #XPERCHAN    : varies
    #OFFSET      :-4.65E-01
    """
  file = msa_of(header, "-.465, 3\n-0.0, 12\n+0.30000000000000004, 7.\n7.46, 968\n1.5E+01, 0")
  rows = "energy (eV),count\n-465,3\n0,12\n300.00000000000004,7.\n7460,968\n15000,0\n"
  sheet = csv_of(header.replace("KEV", "eV").replace("-4.65E-01", " -465"), rows)
  with_samples(() => {
    expect run_command("to-csv --required '' --unit EV", input: file)
      == CommandResult { stdout: sheet }
  })
}

test "--unit changes nothing in a file that's already in the unit" with scenarios {
  header = "#XUNITS      : kev\n#DATATYPE    : Y\n#XPERCHAN    : 1.0E-02\n#OFFSET      : 7.460"
  with_samples(() => {
    expect run_command("to-csv --required '' --unit keV", input: msa_of(header, "5, 9,"))
      == CommandResult { stdout: csv_of(header, "energy,count\n7.460,5\n7.470,9\n") }
  })
}

const oxygen_kev_rows = "energy (keV),count\n0.5318,4066.\n0.5319,3996.\n0.532,5015.\n"

test "a rescaled CSV names its unit in the row of names" with scenarios {
  header = oxygen_header
    .replace(": eV", ": Energy [eV]")
    .replace("#XPERCHAN    ", "#XPERCHAN -eV/ch")
    .replace("#OFFSET      ", "#OFFSET -    ")
  rescaled = header.replace("eV", "keV").replace("0.1", "0.0001").replace("531.8", "0.5318")
  with_samples(() => {
    expect run_command("to-csv --required '' --unit KEV", input: oxygen_msa(header))
      == CommandResult { stdout: csv_of(rescaled, oxygen_kev_rows) }
  })
}

test "a rescaled CSV doesn't take back its old unit with its old header" with scenarios {
  with_samples(() => {
    sheet = run_command("to-csv counts.msa --unit keV").stdout
    rows = sheet.lines().filter(row => not row.starts_with("#")).join("\n")
    expect run_command("from-csv --header counts.msa", input: rows)
      == refused("energy units disagree: #XUNITS is in eV, but the energy column is in keV")
    expect run_command("from-csv --header counts.msa --set XUNITS=keV", input: rows).stdout
      == counts_msa.replace(": eV", ": keV").replace("0.1", "0.0001").replace("531.8", "0.5318")
  })
}

test "a rescaled CSV can borrow its old header once XUNITS is set" with scenarios {
  sheet = "energy (keV),count\n-0.0005,12.\n-0.00025,9.1E+03\n0,88000.\n0.00025,8950.\n"
  file =
    zero_loss_msa.replace(": eV", ": keV").replace("2.5E-01", "0.00025").replace("-0.5", "-0.0005")
  with_samples(() => {
    write_file("zero.msa", zero_loss_msa)
    expect run_command("from-csv --header zero.msa --set XUNITS=keV", input: sheet)
      == CommandResult {
        stdout: file,
        stderr: """
          emsa: standard input: changed #XPERCHAN from "2.5E-01" to "0.00025" to suit the data
          emsa: standard input: changed #OFFSET from "-0.5" to "-0.0005" to suit the data

          """,
      }
  })
}

test "--unit refuses a file whose XUNITS states neither unit, or is missing" with scenarios {
  file = msa_of("{each("#XUNITS      : nm\n", "")}#DATATYPE    : XY", "380, 5\n381, 9")
  with_samples(() => {
    expect run_command("to-csv --required '' --unit eV", input: file)
      == refused("--unit needs an #XUNITS value that states eV or keV")
  })
}

test "--unit doesn't put mixed units right" with scenarios {
  file = nickel_msa(nickel_with_offset("#OFFSET (keV): 7.46"))
  with_samples(() => {
    expect run_command("to-csv --unit {each("eV", "keV")}", input: file)
      == refused("energy units disagree: #XUNITS is in eV, but #OFFSET is in keV")
  })
}

fn copper_msa(header: Str) -> Text { msa_of(header, "8020.0, 112\n8030.0, 968\n8040.5, 431") }

test "--unit refuses an XUNITS that may be another unit, which converts without it" with scenarios {
  value = each("µeV", "kilo-eV", "10 eV/channel", "Energy in eV")
  file = copper_msa("#XUNITS      : {value}\n#DATATYPE    : XY")
  with_samples(() => {
    expect run_command("to-csv --required '' --unit {each("eV", "keV")}", input: file) == refused(
      "--unit needs #XUNITS to have eV or keV alone or in brackets, but it's \"{value}\""
    )
    expect run_command("to-csv --required ''", input: file).stdout
      .ends_with("energy,count\n8020.0,112\n8030.0,968\n8040.5,431\n")
  })
}

test "--unit refuses an offset or a step that it would have to rescale, but can't" with scenarios {
  (label, keyword, value) =
    each(("#OFFSET -eV  ", "OFFSET", "8020,0"), ("#XPERCHAN    ", "XPERCHAN", "about 10"))
  file = copper_msa("#XUNITS      : eV\n#DATATYPE    : XY\n{label}: {value}")
  with_samples(() => {
    expect run_command("to-csv --required '' --unit keV", input: file)
      == refused("#{keyword} must be a number for --unit to rescale it, but is \"{value}\"")
    expect run_command("to-csv --required '' --unit eV", input: file).exit_code == 0
  })
}

test "--unit exits with 2 for any other unit, and for from-csv" with scenarios {
  with_samples(() => {
    wrong = run_command("to-csv counts.msa --unit {each("meV", "''", "'eV '", "'(keV)'")}")
    expect wrong.exit_code == 2 and wrong.stdout == "" and wrong.stderr.starts_with("emsa: --unit")
    backwards = run_command("from-csv counts.csv --unit eV")
    expect backwards.exit_code == 2 and backwards.stdout == ""
  })
}
