// These tests run the real main on a simulated machine.
import server/scenarios {
  CommandResult, check_all_or_nothing, check_concurrent, read_file, run_command, start_command,
  write_file,
}
import ./end_to_end/fixtures {
  counts_csv, counts_msa, csv_of, kev_rows, msa_of, net_csv, nickel_header, nickel_msa,
  nickel_with_offset, oxygen_header, oxygen_msa, pairs_msa, refused, with_crlf, with_samples,
  zero_loss_counts, zero_loss_header, zero_loss_msa,
}

pub fn with_files(files: [(Str, [u8])], scene: fn()) {
  scenarios.run(main, autostart: false, files: files, scene)
}

test "counts alone become CSV with their energies" with scenarios {
  with_samples(() => {
    expect run_command("to-csv counts.msa") == CommandResult { stdout: counts_csv }
    expect run_command("to-csv", input: counts_msa) == CommandResult { stdout: counts_csv }
    expect run_command("to-csv -", input: "\u{feff}{counts_msa}#CHECKSUM    : 31337\r\n")
      == CommandResult { stdout: counts_csv }
  })
}

test "pairs become CSV as they were spelled" with scenarios {
  with_samples(() => {
    expect run_command("to-csv", input: pairs_msa).stdout
      .ends_with("energy,count\n8020.0,112\n8030.0,968\n8040.5,1.204E+03\n8050.0,431\n")
  })
}

test "a bad file is refused with its reason, and nothing is printed" with scenarios {
  with_samples(() => {
    expect run_command("to-csv", input: counts_msa.replace("#OWNER", "#AUTHOR"))
      == refused("required keyword #OWNER is missing")
    expect run_command("to-csv", input: "#OWNER : me\r\n{counts_msa}")
      == refused("required keywords are out of order: #FORMAT must come before #OWNER")
    expect run_command("to-csv", input: counts_msa.replace("5034.,", ""))
      == refused("#NPOINTS declares 6 points, but the data has 5")
    expect run_command("to-csv counts.csv") == CommandResult {
      exit_code: 1,
      stderr: "emsa: counts.csv: required keyword #SPECTRUM is missing\n",
    }
  })
}

test "a round trip gives back the same file, in either layout" with scenarios {
  with_samples(() => {
    expect run_command("from-csv counts.csv") == CommandResult { stdout: counts_msa }
    pairs_csv = run_command("to-csv", input: pairs_msa).stdout
    expect run_command("from-csv", input: pairs_csv) == CommandResult { stdout: pairs_msa }
  })
}

test "moving one energy turns counts alone into pairs" with scenarios {
  with_samples(() => {
    moved = run_command("from-csv", input: counts_csv.replace("532.3,", "532.3000001,"))
    expect moved.exit_code == 0
    expect moved.stdout.contains("#DATATYPE    : XY\r\n")
    expect moved.stdout.ends_with("532.2, 6694.\r\n532.3000001, 5034.\r\n#ENDOFDATA   : \r\n")
    expect moved.stderr.lines() == [
      `emsa: standard input: changed #NCOLUMNS from "4." to "1" to suit the data`,
      `emsa: standard input: changed #DATATYPE from "Y" to "XY" to suit the data`,
    ]
  })
}

test "a bad CSV is refused for the same reasons" with scenarios {
  with_samples(() => {
    expect run_command("from-csv", input: counts_csv.replace("#OWNER", "#AUTHOR"))
      == refused("required keyword #OWNER is missing")
    expect run_command("from-csv", input: "#OWNER,: me\n{counts_csv}")
      == refused("required keywords are out of order: #FORMAT must come before #OWNER")
    expect run_command("from-csv", input: "{counts_csv}532.4,1\n")
      == refused("#NPOINTS declares 6 points, but the data has 7")
  })
}

test "a CSV's order is checked as its rows have it" with scenarios {
  with_samples(() => {
    sheet = "#ENDOFDATA,: a\n#SPECTRUM,: x\n#TITLE,: t\n1,2\n"
    expect run_command("from-csv --required TITLE,SPECTRUM,ENDOFDATA", input: sheet)
      == refused("required keywords are out of order: #SPECTRUM must come before #ENDOFDATA")
  })
}

test "an optional line that begins with the word spectrum is carried along" with scenarios {
  with_samples(() => {
    sheet = counts_csv.replace("#BEAMKV", "#Spectrum ID,: 42\n#BEAMKV")
    file = counts_msa.replace("#BEAMKV", "#Spectrum ID: 42\r\n#BEAMKV")
    with_own_start = sheet.replace("energy,count", "#SPECTRUM    ,: go\nenergy,count")
    expect run_command("from-csv", input: with_own_start)
      == CommandResult { stdout: file.replace("Spectral Data Starts Here", "go") }
    expect run_command("from-csv", input: sheet) == CommandResult { stdout: file }
    expect run_command("to-csv", input: file) == CommandResult { stdout: sheet }
  })
}

test "OFFSET VOLTAGE doesn't stand in for a missing OFFSET" with scenarios {
  with_samples(() => {
    file = nickel_msa(nickel_with_offset("#OFFSET VOLTAGE: 3"))
    expect run_command(each("to-csv", "to-csv --required ''"), input: file)
      == refused("required keyword #OFFSET is missing")
  })
}

test "optional lines that begin with another keyword are carried along" with scenarios {
  optional = "#OFFSET VOLTAGE -keV: 3\n#TIME ZONE   : UTC\n#CHECKSUM TYPE: none\n#XPOSITION mm: 1.5"
  offset = each("#OFFSET (eV) : 7460.", "#OFFSET eV   : 7460.")
  header = nickel_with_offset("{offset}\n{optional}")
  sheet = csv_of(header, "energy,count\n7460,12\n7470,5034\n7480,503\n")
  with_samples(() => {
    expect run_command("to-csv", input: nickel_msa(header)) == CommandResult { stdout: sheet }
    expect run_command("from-csv -r 'OFFSET,time zone,XPOSITION'", input: sheet)
      == CommandResult { stdout: with_crlf(nickel_msa(header)) }
  })
}

test "--required takes a keyword of several words, but not a unit" with scenarios {
  with_samples(() => {
    file = nickel_msa(nickel_header)
    expect run_command("to-csv --required 'TIME ZONE'", input: file)
      == refused("required keyword #TIME ZONE is missing")
    expect run_command("to-csv --required 'OFFSET eV'", input: file).exit_code == 2
  })
}

test "a column in keV is refused under a header in eV" with scenarios {
  with_samples(() => {
    sheet = csv_of(nickel_header, "Energy (keV),Counts\n{kev_rows}")
    expect run_command("from-csv", input: sheet)
      == refused("energy units disagree: #XUNITS is in eV, but the energy column is in keV")
  })
}

test "a step in eV isn't added to an offset in keV, whatever is required" with scenarios {
  with_samples(() => {
    header = "#DATATYPE: Y\n#XPERCHAN -eV: 10.\n#OFFSET -keV: 7.46\n"
    file = "{header}#SPECTRUM:\n12,\n5034,\n503,\n#ENDOFDATA:\n"
    expect run_command("to-csv --required ''", input: file)
      == refused("energy units disagree: #XPERCHAN is in eV, but #OFFSET is in keV")
  })
}

test "pairs are refused for mixed units too, though they don't need the offset" with scenarios {
  with_samples(() => {
    file = nickel_msa(nickel_with_offset("#OFFSET (keV): 7.46"))
      .replace(": eV", ": Energy Loss (EV)")
      .replace(": Y\n", ": XY\n")
      .replace("12,\n5034,\n503,\n", "7460, 12\n7470, 5034\n7490, 503\n")
    expect run_command("to-csv", input: file)
      == refused("energy units disagree: #XUNITS is in eV, but #OFFSET is in keV")
  })
}

test "units that agree are accepted, however they're written" with scenarios {
  with_samples(() => {
    header = nickel_with_offset("#OFFSET KEV  : 7.46")
      .replace(": eV", ": keV")
      .replace("#XPERCHAN    : 10.", "#XPERCHAN -keV/ch: 0.01")
    sheet = csv_of(header, "energy_keV,counts per eV\n{kev_rows}")
    expect run_command("from-csv", input: sheet)
      == CommandResult { stdout: with_crlf(nickel_msa(header)) }
  })
}

test "swapped columns are refused, though the counts' name states a unit" with scenarios {
  with_samples(() => {
    swapped = "Intensity (counts/eV),Energy (eV)\n5,100\n9,110\n4,120\n"
    reason = `the columns look swapped: the energies must come first, not "Intensity (counts/eV)"`
    expect run_command("from-csv --required '' {each("--set XUNITS=eV", "")}", input: swapped)
      == refused("line 1: {reason}")

    both = "Energy (eV),Energy deposited\n100,5\n110,9\n120,4\n"
    header = "#DATATYPE    : Y\n#XPERCHAN    : 10\n#OFFSET      : 100"
    expect run_command("from-csv --required ''", input: both)
      == CommandResult { stdout: with_crlf(msa_of(header, "5,\n9,\n4,")) }
  })
}

test "--set puts XUNITS right, and converts no unit" with scenarios {
  with_samples(() => {
    header = nickel_header.replace("10.", "10").replace("7460.", "7460")
    sheet = csv_of(header, "Energy (keV),count\n{kev_rows}")
    corrected = header.replace(": eV", ": keV").replace(": 10", ": 0.01").replace("7460", "7.46")
    expect run_command("from-csv --set XUNITS=keV", input: sheet) == CommandResult {
      stdout: with_crlf(nickel_msa(corrected)),
      stderr: """
        emsa: standard input: changed #XPERCHAN from "10" to "0.01" to suit the data
        emsa: standard input: changed #OFFSET from "7460" to "7.46" to suit the data

        """,
    }
  })
}

test "--set supplies a missing keyword, and isn't reported" with scenarios {
  with_samples(() => {
    sheet = counts_csv.replace("#OWNER       ,: Microscopy Lab\n", "")
    expect run_command("from-csv --set 'owner=Microscopy Lab' --set=BEAMKV=200", input: sheet)
      == CommandResult { stdout: counts_msa.replace("120.0", "200") }
  })
}

test "settings alone can give two columns a whole header, but no owner is made up" with scenarios {
  header = """
    #FORMAT      : EMSA/MAS Spectral Data File
    #VERSION     : 1.0
    #TITLE       : Nickel
    #DATE        : 06-JAN-2027
    #TIME        : 09:30
    #OWNER       : lab
    #NPOINTS     : 3
    #NCOLUMNS    : 1
    #XUNITS      : keV
    #YUNITS      : counts
    #DATATYPE    : Y
    #XPERCHAN    : 0.01
    #OFFSET      : 7.46
    #SIGNALTYPE  : EDS
    """
  command = "from-csv --set SIGNALTYPE=EDS --set YUNITS=counts --set XUNITS=keV --set OWNER=lab"
    + " --set TITLE=Nickel --set TIME=09:30 --set DATE=06-JAN-2027"
  with_samples(() => {
    expect run_command(command, input: net_csv)
      == CommandResult { stdout: with_crlf(msa_of(header, "266.5,\n736.0,\n250.5,")) }
    expect run_command(command.replace(" --set OWNER=lab", ""), input: net_csv)
      == refused("required keyword #OWNER is missing")
  })
}

test "a wrong setting exits with 2, and so does one for to-csv" with scenarios {
  with_samples(() => {
    arguments = each("OWNER", "OFFSET=1", "CHECKSUM=1", "A=1 --set a=2", "'A=1\n#B: 2'")
    wrong = run_command("from-csv counts.csv --set {arguments}")
    expect wrong.exit_code == 2 and wrong.stdout == "" and wrong.stderr.starts_with("emsa: --set")
    expect run_command("to-csv counts.msa --set OWNER=me").exit_code == 2
  })
}

test "the user's keywords and order replace the standard ones" with scenarios {
  with_samples(() => {
    short = "#OFFSET: 1\r\n#XPERCHAN: 2\r\n#DATATYPE: Y\r\n#SPECTRUM:\r\n7,\r\n#ENDOFDATA:\r\n"
    expect run_command("to-csv", input: short).exit_code == 1
    sheet = run_command("to-csv --required offset,datatype,spectrum", input: short).stdout
    expect run_command("from-csv -r offset,datatype", input: sheet)
      == CommandResult { stdout: short }

    expect run_command("to-csv -r 'BEAMKV,##STAGE' counts.msa")
      == CommandResult { stdout: counts_csv }
    expect run_command("to-csv -r TITLE,LIVETIME", input: counts_msa)
      == refused("required keyword #LIVETIME is missing")
    expect run_command("from-csv -r TIME,DATE", input: counts_csv)
      == refused("required keywords are out of order: #TIME must come before #DATE")

    twice = run_command("to-csv -r TIME,TIME counts.msa")
    expect twice.exit_code == 2 and twice.stderr.contains("--required lists a keyword twice")
  })
}

test "--out writes a file, unless the input is refused" with scenarios {
  with_samples(() => {
    expect run_command("to-csv counts.msa -o new.csv") == CommandResult {}
    expect read_file("new.csv") == counts_csv
    expect run_command("to-csv -o new.csv", input: "nonsense").exit_code == 1
    expect read_file("new.csv") == counts_csv
    expect run_command("to-csv -o other.csv", input: "nonsense").exit_code == 1
    expect read_file("other.csv") is none
    expect run_command("to-csv counts.msa -o nowhere/new.csv").exit_code == 3
  })
}

test "the input is never overwritten" with scenarios {
  with_samples(() => {
    expect run_command("to-csv counts.msa -o ./counts.msa")
      == CommandResult { exit_code: 2, stderr: "emsa: --out names the input file\n" }
    expect read_file("counts.msa") == counts_msa
  })
}

test "whatever fails, the output is the old file or the new one" with scenarios {
  with_samples(() => {
    write_file("out.msa", pairs_msa)
    check_all_or_nothing("from-csv counts.csv -o out.msa", reads: ["to-csv out.msa"])
  })
}

test "a file is never seen half written" with scenarios {
  with_samples(() => {
    write_file("out.msa", pairs_msa)
    check_concurrent("from-csv counts.csv -o out.msa", "to-csv out.msa")
  })
}

test "a missing file or a wrong command exits with 2" with scenarios {
  with_samples(() => {
    expect run_command("to-csv x")
      == CommandResult { exit_code: 2, stderr: "emsa: can't read \"x\": no such file or folder\n" }
    expect run_command("sideways").exit_code == 2
    expect run_command("--help").stdout.contains("to-csv")
  })
}

test "a reader that goes away ends the tool with 141" with scenarios {
  with_samples(() => {
    process = start_command("to-csv counts.msa")
    process.close_output()
    expect process.wait_for_exit(1m) == 141
  })
}

test "a step or an offset in another unit isn't read as eV" with scenarios {
  with_samples(() => {
    milli = oxygen_msa(oxygen_header.replace("#XPERCHAN    : 0.1", "#XPERCHAN -meV: 100"))
    reason = "energy units disagree: #XUNITS is in eV, but the unit on #XPERCHAN isn't eV or keV"
    expect run_command("to-csv --required ''", input: milli) == refused(reason)

    write_file("milli.msa", milli)
    expect run_command("from-csv --required '' --header milli.msa --set XUNITS=meV", input: "1,2")
      == CommandResult { exit_code: 1, stderr: "emsa: milli.msa: {reason}\n" }

    voltage = oxygen_msa(oxygen_header.replace("#OFFSET      : 531.8", "#OFFSET-VOLTAGE: 5"))
    expect run_command("to-csv --required ''", input: voltage)
      == refused(reason.replace("XPERCHAN", "OFFSET"))
  })
}

test "an offset in another unit is refused beside a column in eV, even for pairs" with scenarios {
  rows = "Energy (eV),count\n531.8,4066.\n531.9,3996.\n532.5,5015.\n"
  sheet = csv_of("#DATATYPE    : XY\n#OFFSET-VOLTAGE: 5", rows)
  with_samples(() => {
    expect run_command("from-csv --required ''", input: sheet) == refused(
      "energy units disagree: the energy column is in eV, but the unit on #OFFSET isn't eV or keV"
    )
  })
}

test "--set doesn't choose between lines with different names" with scenarios {
  with_samples(() => {
    write_file("angles.msa", oxygen_msa("{oxygen_header}\n##ALPHA-1    : 3.1\n##ALPHA-2    : 4.2"))
    command = "from-csv --required '' --header angles.msa --set '##ALPHA=9'"
    expect run_command(command, input: "eV,Net\n531.9,12.5\n532.0,1031.0\n") == refused(
      `can't set ##ALPHA, since its lines have different names: "##ALPHA-1" and "##ALPHA-2"`
    )

    sheet = counts_csv.replace("#OWNER", "#TIME-ZONE   ,: UTC\n#OWNER")
    expect run_command("from-csv --set TIME=10:00", input: sheet)
      == refused(`can't set #TIME, since its lines have different names: "#TIME" and "#TIME-ZONE"`)
  })
}

test "an old Mac's file becomes CSV without its checksums" with scenarios {
  file = "\u{feff}{zero_loss_header}\n##NOTE       : holder \"B\", tilted\n#CHECKSUM    : 1\n"
    + "#SPECTRUM    : Data follow\n{zero_loss_counts}\n#ENDOFDATA   : \n#CRC32C      : 0F\n"
  rows = "##NOTE       ,\": holder \"\"B\"\", tilted\"\n#SPECTRUM    ,: Data follow\n"
    + "energy,count\n-0.50,12.\n-0.25,9.1E+03\n0.00,88000.\n0.25,8950.\n"
  with_samples(() => {
    expect run_command("to-csv", input: file.replace("\n", "\r"))
      == CommandResult { stdout: csv_of(zero_loss_header, rows) }
  })
}

test "a named file is refused for two neighbors that are swapped" with scenarios {
  (date, time) = ("#DATE        : 07-JAN-2027\r\n", "#TIME        : 09:30\r\n")
  with_samples(() => {
    write_file("late.msa", zero_loss_msa.replace("{date}{time}", "{time}{date}"))
    expect run_command("to-csv late.msa") == CommandResult {
      exit_code: 1,
      stderr: "emsa: late.msa: required keywords are out of order: #DATE must come before #TIME\n",
    }
  })
}

test "--set doesn't put a CSV's own point count right" with scenarios {
  sheet = "#NPOINTS     ,: 4\nenergy,count\n1,5\n2,6\n3,7\n"
  with_samples(() => {
    expect run_command("from-csv --required '' --set TITLE=cropped", input: sheet)
      == refused("#NPOINTS declares 4 points, but the data has 3")
  })
}

test "pairs keep their own header's offset and step, even if they're stale" with scenarios {
  header =
    "#NPOINTS     : 3\n#NCOLUMNS    : 4.\n#DATATYPE    : Y\n#XPERCHAN    : 5\n#OFFSET      : 100"
  sheet = csv_of(header, "energy,count\n0.1,5\n0.2,6\n0.30000000000000004,7\n")
  corrected = header.replace(": 4.", ": 1").replace(": Y", ": XY")
  with_samples(() => {
    expect run_command("from-csv --required ''", input: sheet) == CommandResult {
      stdout: with_crlf(msa_of(corrected, "0.1, 5\n0.2, 6\n0.30000000000000004, 7")),
      stderr: """
        emsa: standard input: changed #NCOLUMNS from "4." to "1" to suit the data
        emsa: standard input: changed #DATATYPE from "Y" to "XY" to suit the data

        """,
    }
  })
}

test "the lines that a CSV's own header lacks come after the settings" with scenarios {
  own = "#YUNITS      : counts\n#COMMENT     : falling"
  added = "#SIGNALTYPE  : ELS\n#DATATYPE    : Y\n#XPERCHAN    : -0.50\n#OFFSET      : 3e0"
  sheet = csv_of(own, "3e0,5\n2.50,6\n2,7\n")
  with_samples(() => {
    expect run_command("from-csv --required '' --set SIGNALTYPE=ELS", input: sheet)
      == CommandResult { stdout: with_crlf(msa_of("{own}\n{added}", "5,\n6,\n7,")) }
  })
}

test "the input isn't overwritten with --unit either" with scenarios {
  with_samples(() => {
    write_file("zero.msa", zero_loss_msa)
    expect run_command("to-csv zero.msa --unit keV --out ./zero.msa")
      == CommandResult { exit_code: 2, stderr: "emsa: --out names the input file\n" }
    expect read_file("zero.msa") == zero_loss_msa
  })
}
