// The required keywords and their order, the point count, and the optional lines.
import server/scenarios { CommandResult, run_command, write_file }
import ./fixtures {
  counts_csv, counts_msa, csv_of, nickel_header, nickel_msa, nickel_with_offset, refused, with_crlf,
  with_samples, zero_loss_msa,
}

test "a bad file is refused with its reason, and nothing is printed" with scenarios {
  with_samples(() => {
    expect run_command("to-csv", input: counts_msa.replace("#OWNER", "#AUTHOR"))
      == refused("required keyword #OWNER is missing")
    expect run_command("to-csv", input: "#OWNER : me\r\n{counts_msa}")
      == refused("required keywords are out of order: #FORMAT must come before #OWNER")
    expect run_command("to-csv", input: counts_msa.replace("5034.,", ""))
      == refused("#NPOINTS declares 6 points, but the data has 5")
    expect run_command("to-csv counts.csv") == CommandResult {
      exit_code: 1,
      stderr: "emsa: counts.csv: required keyword #SPECTRUM is missing\n",
    }
  })
}

test "a named file is refused for two neighbors that are swapped" with scenarios {
  (date, time) = ("#DATE        : 07-JAN-2027\r\n", "#TIME        : 09:30\r\n")
  with_samples(() => {
    write_file("late.msa", zero_loss_msa.replace("{date}{time}", "{time}{date}"))
    expect run_command("to-csv late.msa") == CommandResult {
      exit_code: 1,
      stderr: "emsa: late.msa: required keywords are out of order: #DATE must come before #TIME\n",
    }
  })
}

test "a bad CSV is refused for the same reasons" with scenarios {
  with_samples(() => {
    expect run_command("from-csv", input: counts_csv.replace("#OWNER", "#AUTHOR"))
      == refused("required keyword #OWNER is missing")
    expect run_command("from-csv", input: "#OWNER,: me\n{counts_csv}")
      == refused("required keywords are out of order: #FORMAT must come before #OWNER")
    expect run_command("from-csv", input: "{counts_csv}532.4,1\n")
      == refused("#NPOINTS declares 6 points, but the data has 7")
  })
}

test "a CSV's order is checked as its rows have it" with scenarios {
  with_samples(() => {
    sheet = "#ENDOFDATA,: a\n#SPECTRUM,: x\n#TITLE,: t\n1,2\n"
    expect run_command("from-csv --required TITLE,SPECTRUM,ENDOFDATA", input: sheet)
      == refused("required keywords are out of order: #SPECTRUM must come before #ENDOFDATA")
  })
}

test "the user's keywords and order replace the standard ones" with scenarios {
  with_samples(() => {
    short = "#OFFSET: 1\r\n#XPERCHAN: 2\r\n#DATATYPE: Y\r\n#SPECTRUM:\r\n7,\r\n#ENDOFDATA:\r\n"
    expect run_command("to-csv", input: short).exit_code == 1
    sheet = run_command("to-csv --required offset,datatype,spectrum", input: short).stdout
    expect run_command("from-csv -r offset,datatype", input: sheet)
      == CommandResult { stdout: short }

    expect run_command("to-csv -r 'BEAMKV,##STAGE' counts.msa")
      == CommandResult { stdout: counts_csv }
    expect run_command("to-csv -r TITLE,LIVETIME", input: counts_msa)
      == refused("required keyword #LIVETIME is missing")
    expect run_command("from-csv -r TIME,DATE", input: counts_csv)
      == refused("required keywords are out of order: #TIME must come before #DATE")

    twice = run_command("to-csv -r TIME,TIME counts.msa")
    expect twice.exit_code == 2 and twice.stderr.contains("--required lists a keyword twice")
  })
}

test "--required takes a keyword of several words, but not a unit" with scenarios {
  with_samples(() => {
    file = nickel_msa(nickel_header)
    expect run_command("to-csv --required 'TIME ZONE'", input: file)
      == refused("required keyword #TIME ZONE is missing")
    expect run_command("to-csv --required 'OFFSET eV'", input: file).exit_code == 2
  })
}

test "OFFSET VOLTAGE doesn't stand in for a missing OFFSET" with scenarios {
  with_samples(() => {
    file = nickel_msa(nickel_with_offset("#OFFSET VOLTAGE: 3"))
    expect run_command(each("to-csv", "to-csv --required ''"), input: file)
      == refused("required keyword #OFFSET is missing")
  })
}

test "optional lines that begin with another keyword are carried along" with scenarios {
  optional = "#OFFSET VOLTAGE -keV: 3\n#TIME ZONE   : UTC\n#CHECKSUM TYPE: none\n#XPOSITION mm: 1.5"
  offset = each("#OFFSET (eV) : 7460.", "#OFFSET eV   : 7460.")
  header = nickel_with_offset("{offset}\n{optional}")
  sheet = csv_of(header, "energy,count\n7460,12\n7470,5034\n7480,503\n")
  with_samples(() => {
    expect run_command("to-csv", input: nickel_msa(header)) == CommandResult { stdout: sheet }
    expect run_command("from-csv -r 'OFFSET,time zone,XPOSITION'", input: sheet)
      == CommandResult { stdout: with_crlf(nickel_msa(header)) }
  })
}

test "an optional line that begins with the word spectrum is carried along" with scenarios {
  with_samples(() => {
    sheet = counts_csv.replace("#BEAMKV", "#Spectrum ID,: 42\n#BEAMKV")
    file = counts_msa.replace("#BEAMKV", "#Spectrum ID: 42\r\n#BEAMKV")
    with_own_start = sheet.replace("energy,count", "#SPECTRUM    ,: go\nenergy,count")
    expect run_command("from-csv", input: with_own_start)
      == CommandResult { stdout: file.replace("Spectral Data Starts Here", "go") }
    expect run_command("from-csv", input: sheet) == CommandResult { stdout: file }
    expect run_command("to-csv", input: file) == CommandResult { stdout: sheet }
  })
}
