// These tests run the real main on a simulated machine.
import server/scenarios {
  CommandResult, check_all_or_nothing, check_concurrent, read_file, run_command, start_command,
  write_file,
}
import ./end_to_end/fixtures {
  counts_csv, counts_msa, csv_of, msa_of, nickel_header, nickel_msa, nickel_with_offset, pairs_msa,
  refused, with_crlf, with_samples, zero_loss_counts, zero_loss_header, zero_loss_msa,
}

pub fn with_files(files: [(Str, [u8])], scene: fn()) {
  scenarios.run(main, autostart: false, files: files, scene)
}

test "counts alone become CSV with their energies" with scenarios {
  with_samples(() => {
    expect run_command("to-csv counts.msa") == CommandResult { stdout: counts_csv }
    expect run_command("to-csv", input: counts_msa) == CommandResult { stdout: counts_csv }
    expect run_command("to-csv -", input: "\u{feff}{counts_msa}#CHECKSUM    : 31337\r\n")
      == CommandResult { stdout: counts_csv }
  })
}

test "pairs become CSV as they were spelled" with scenarios {
  with_samples(() => {
    expect run_command("to-csv", input: pairs_msa).stdout
      .ends_with("energy,count\n8020.0,112\n8030.0,968\n8040.5,1.204E+03\n8050.0,431\n")
  })
}

test "a bad file is refused with its reason, and nothing is printed" with scenarios {
  with_samples(() => {
    expect run_command("to-csv", input: counts_msa.replace("#OWNER", "#AUTHOR"))
      == refused("required keyword #OWNER is missing")
    expect run_command("to-csv", input: "#OWNER : me\r\n{counts_msa}")
      == refused("required keywords are out of order: #FORMAT must come before #OWNER")
    expect run_command("to-csv", input: counts_msa.replace("5034.,", ""))
      == refused("#NPOINTS declares 6 points, but the data has 5")
    expect run_command("to-csv counts.csv") == CommandResult {
      exit_code: 1,
      stderr: "emsa: counts.csv: required keyword #SPECTRUM is missing\n",
    }
  })
}

test "a round trip gives back the same file, in either layout" with scenarios {
  with_samples(() => {
    expect run_command("from-csv counts.csv") == CommandResult { stdout: counts_msa }
    pairs_csv = run_command("to-csv", input: pairs_msa).stdout
    expect run_command("from-csv", input: pairs_csv) == CommandResult { stdout: pairs_msa }
  })
}

test "moving one energy turns counts alone into pairs" with scenarios {
  with_samples(() => {
    moved = run_command("from-csv", input: counts_csv.replace("532.3,", "532.3000001,"))
    expect moved.exit_code == 0
    expect moved.stdout.contains("#DATATYPE    : XY\r\n")
    expect moved.stdout.ends_with("532.2, 6694.\r\n532.3000001, 5034.\r\n#ENDOFDATA   : \r\n")
    expect moved.stderr.lines() == [
      `emsa: standard input: changed #NCOLUMNS from "4." to "1" to suit the data`,
      `emsa: standard input: changed #DATATYPE from "Y" to "XY" to suit the data`,
    ]
  })
}

test "a bad CSV is refused for the same reasons" with scenarios {
  with_samples(() => {
    expect run_command("from-csv", input: counts_csv.replace("#OWNER", "#AUTHOR"))
      == refused("required keyword #OWNER is missing")
    expect run_command("from-csv", input: "#OWNER,: me\n{counts_csv}")
      == refused("required keywords are out of order: #FORMAT must come before #OWNER")
    expect run_command("from-csv", input: "{counts_csv}532.4,1\n")
      == refused("#NPOINTS declares 6 points, but the data has 7")
  })
}

test "a CSV's order is checked as its rows have it" with scenarios {
  with_samples(() => {
    sheet = "#ENDOFDATA,: a\n#SPECTRUM,: x\n#TITLE,: t\n1,2\n"
    expect run_command("from-csv --required TITLE,SPECTRUM,ENDOFDATA", input: sheet)
      == refused("required keywords are out of order: #SPECTRUM must come before #ENDOFDATA")
  })
}

test "an optional line that begins with the word spectrum is carried along" with scenarios {
  with_samples(() => {
    sheet = counts_csv.replace("#BEAMKV", "#Spectrum ID,: 42\n#BEAMKV")
    file = counts_msa.replace("#BEAMKV", "#Spectrum ID: 42\r\n#BEAMKV")
    with_own_start = sheet.replace("energy,count", "#SPECTRUM    ,: go\nenergy,count")
    expect run_command("from-csv", input: with_own_start)
      == CommandResult { stdout: file.replace("Spectral Data Starts Here", "go") }
    expect run_command("from-csv", input: sheet) == CommandResult { stdout: file }
    expect run_command("to-csv", input: file) == CommandResult { stdout: sheet }
  })
}

test "OFFSET VOLTAGE doesn't stand in for a missing OFFSET" with scenarios {
  with_samples(() => {
    file = nickel_msa(nickel_with_offset("#OFFSET VOLTAGE: 3"))
    expect run_command(each("to-csv", "to-csv --required ''"), input: file)
      == refused("required keyword #OFFSET is missing")
  })
}

test "optional lines that begin with another keyword are carried along" with scenarios {
  optional = "#OFFSET VOLTAGE -keV: 3\n#TIME ZONE   : UTC\n#CHECKSUM TYPE: none\n#XPOSITION mm: 1.5"
  offset = each("#OFFSET (eV) : 7460.", "#OFFSET eV   : 7460.")
  header = nickel_with_offset("{offset}\n{optional}")
  sheet = csv_of(header, "energy,count\n7460,12\n7470,5034\n7480,503\n")
  with_samples(() => {
    expect run_command("to-csv", input: nickel_msa(header)) == CommandResult { stdout: sheet }
    expect run_command("from-csv -r 'OFFSET,time zone,XPOSITION'", input: sheet)
      == CommandResult { stdout: with_crlf(nickel_msa(header)) }
  })
}

test "--required takes a keyword of several words, but not a unit" with scenarios {
  with_samples(() => {
    file = nickel_msa(nickel_header)
    expect run_command("to-csv --required 'TIME ZONE'", input: file)
      == refused("required keyword #TIME ZONE is missing")
    expect run_command("to-csv --required 'OFFSET eV'", input: file).exit_code == 2
  })
}

test "swapped columns are refused, though the counts' name states a unit" with scenarios {
  with_samples(() => {
    swapped = "Intensity (counts/eV),Energy (eV)\n5,100\n9,110\n4,120\n"
    reason = `the columns look swapped: the energies must come first, not "Intensity (counts/eV)"`
    expect run_command("from-csv --required '' {each("--set XUNITS=eV", "")}", input: swapped)
      == refused("line 1: {reason}")

    both = "Energy (eV),Energy deposited\n100,5\n110,9\n120,4\n"
    header = "#DATATYPE    : Y\n#XPERCHAN    : 10\n#OFFSET      : 100"
    expect run_command("from-csv --required ''", input: both)
      == CommandResult { stdout: with_crlf(msa_of(header, "5,\n9,\n4,")) }
  })
}

test "the user's keywords and order replace the standard ones" with scenarios {
  with_samples(() => {
    short = "#OFFSET: 1\r\n#XPERCHAN: 2\r\n#DATATYPE: Y\r\n#SPECTRUM:\r\n7,\r\n#ENDOFDATA:\r\n"
    expect run_command("to-csv", input: short).exit_code == 1
    sheet = run_command("to-csv --required offset,datatype,spectrum", input: short).stdout
    expect run_command("from-csv -r offset,datatype", input: sheet)
      == CommandResult { stdout: short }

    expect run_command("to-csv -r 'BEAMKV,##STAGE' counts.msa")
      == CommandResult { stdout: counts_csv }
    expect run_command("to-csv -r TITLE,LIVETIME", input: counts_msa)
      == refused("required keyword #LIVETIME is missing")
    expect run_command("from-csv -r TIME,DATE", input: counts_csv)
      == refused("required keywords are out of order: #TIME must come before #DATE")

    twice = run_command("to-csv -r TIME,TIME counts.msa")
    expect twice.exit_code == 2 and twice.stderr.contains("--required lists a keyword twice")
  })
}

test "--out writes a file, unless the input is refused" with scenarios {
  with_samples(() => {
    expect run_command("to-csv counts.msa -o new.csv") == CommandResult {}
    expect read_file("new.csv") == counts_csv
    expect run_command("to-csv -o new.csv", input: "nonsense").exit_code == 1
    expect read_file("new.csv") == counts_csv
    expect run_command("to-csv -o other.csv", input: "nonsense").exit_code == 1
    expect read_file("other.csv") is none
    expect run_command("to-csv counts.msa -o nowhere/new.csv").exit_code == 3
  })
}

test "the input is never overwritten" with scenarios {
  with_samples(() => {
    expect run_command("to-csv counts.msa -o ./counts.msa")
      == CommandResult { exit_code: 2, stderr: "emsa: --out names the input file\n" }
    expect read_file("counts.msa") == counts_msa
  })
}

test "whatever fails, the output is the old file or the new one" with scenarios {
  with_samples(() => {
    write_file("out.msa", pairs_msa)
    check_all_or_nothing("from-csv counts.csv -o out.msa", reads: ["to-csv out.msa"])
  })
}

test "a file is never seen half written" with scenarios {
  with_samples(() => {
    write_file("out.msa", pairs_msa)
    check_concurrent("from-csv counts.csv -o out.msa", "to-csv out.msa")
  })
}

test "a missing file or a wrong command exits with 2" with scenarios {
  with_samples(() => {
    expect run_command("to-csv x")
      == CommandResult { exit_code: 2, stderr: "emsa: can't read \"x\": no such file or folder\n" }
    expect run_command("sideways").exit_code == 2
    expect run_command("--help").stdout.contains("to-csv")
  })
}

test "a reader that goes away ends the tool with 141" with scenarios {
  with_samples(() => {
    process = start_command("to-csv counts.msa")
    process.close_output()
    expect process.wait_for_exit(1m) == 141
  })
}

test "an old Mac's file becomes CSV without its checksums" with scenarios {
  file = "\u{feff}{zero_loss_header}\n##NOTE       : holder \"B\", tilted\n#CHECKSUM    : 1\n"
    + "#SPECTRUM    : Data follow\n{zero_loss_counts}\n#ENDOFDATA   : \n#CRC32C      : 0F\n"
  rows = "##NOTE       ,\": holder \"\"B\"\", tilted\"\n#SPECTRUM    ,: Data follow\n"
    + "energy,count\n-0.50,12.\n-0.25,9.1E+03\n0.00,88000.\n0.25,8950.\n"
  with_samples(() => {
    expect run_command("to-csv", input: file.replace("\n", "\r"))
      == CommandResult { stdout: csv_of(zero_loss_header, rows) }
  })
}

test "a named file is refused for two neighbors that are swapped" with scenarios {
  (date, time) = ("#DATE        : 07-JAN-2027\r\n", "#TIME        : 09:30\r\n")
  with_samples(() => {
    write_file("late.msa", zero_loss_msa.replace("{date}{time}", "{time}{date}"))
    expect run_command("to-csv late.msa") == CommandResult {
      exit_code: 1,
      stderr: "emsa: late.msa: required keywords are out of order: #DATE must come before #TIME\n",
    }
  })
}

test "pairs keep their own header's offset and step, even if they're stale" with scenarios {
  header =
    "#NPOINTS     : 3\n#NCOLUMNS    : 4.\n#DATATYPE    : Y\n#XPERCHAN    : 5\n#OFFSET      : 100"
  sheet = csv_of(header, "energy,count\n0.1,5\n0.2,6\n0.30000000000000004,7\n")
  corrected = header.replace(": 4.", ": 1").replace(": Y", ": XY")
  with_samples(() => {
    expect run_command("from-csv --required ''", input: sheet) == CommandResult {
      stdout: with_crlf(msa_of(corrected, "0.1, 5\n0.2, 6\n0.30000000000000004, 7")),
      stderr: """
        emsa: standard input: changed #NCOLUMNS from "4." to "1" to suit the data
        emsa: standard input: changed #DATATYPE from "Y" to "XY" to suit the data

        """,
    }
  })
}

test "the input isn't overwritten with --unit either" with scenarios {
  with_samples(() => {
    write_file("zero.msa", zero_loss_msa)
    expect run_command("to-csv zero.msa --unit keV --out ./zero.msa")
      == CommandResult { exit_code: 2, stderr: "emsa: --out names the input file\n" }
    expect read_file("zero.msa") == zero_loss_msa
  })
}
