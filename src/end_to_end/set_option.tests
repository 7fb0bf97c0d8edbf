// Giving a keyword a value, with from-csv --set.
import server/scenarios { CommandResult, run_command, write_file }
import ./fixtures {
  counts_csv, counts_msa, csv_of, kev_rows, msa_of, net_csv, nickel_header, nickel_msa,
  oxygen_header, oxygen_msa, refused, with_crlf, with_samples,
}

test "--set supplies a missing keyword, and isn't reported" with scenarios {
  with_samples(() => {
    sheet = counts_csv.replace("#OWNER       ,: Microscopy Lab\n", "")
    expect run_command("from-csv --set 'owner=Microscopy Lab' --set=BEAMKV=200", input: sheet)
      == CommandResult { stdout: counts_msa.replace("120.0", "200") }
  })
}

test "settings alone can give two columns a whole header, but no owner is made up" with scenarios {
  header = """
    #FORMAT      : EMSA/MAS Spectral Data File
    #VERSION     : 1.0
    #TITLE       : Nickel
    #DATE        : 06-JAN-2027
    #TIME        : 09:30
    #OWNER       : lab
    #NPOINTS     : 3
    #NCOLUMNS    : 1
    #XUNITS      : keV
    #YUNITS      : counts
    #DATATYPE    : Y
    #XPERCHAN    : 0.01
    #OFFSET      : 7.46
    #SIGNALTYPE  : EDS
    """
  command = "from-csv --set SIGNALTYPE=EDS --set YUNITS=counts --set XUNITS=keV --set OWNER=lab"
    + " --set TITLE=Nickel --set TIME=09:30 --set DATE=06-JAN-2027"
  with_samples(() => {
    expect run_command(command, input: net_csv)
      == CommandResult { stdout: with_crlf(msa_of(header, "266.5,\n736.0,\n250.5,")) }
    expect run_command(command.replace(" --set OWNER=lab", ""), input: net_csv)
      == refused("required keyword #OWNER is missing")
  })
}

test "the lines that a CSV's own header lacks come after the settings" with scenarios {
  own = "#YUNITS      : counts\n#COMMENT     : falling"
  added = "#SIGNALTYPE  : ELS\n#DATATYPE    : Y\n#XPERCHAN    : -0.50\n#OFFSET      : 3e0"
  sheet = csv_of(own, "3e0,5\n2.50,6\n2,7\n")
  with_samples(() => {
    expect run_command("from-csv --required '' --set SIGNALTYPE=ELS", input: sheet)
      == CommandResult { stdout: with_crlf(msa_of("{own}\n{added}", "5,\n6,\n7,")) }
  })
}

test "--set puts XUNITS right, and converts no unit" with scenarios {
  with_samples(() => {
    header = nickel_header.replace("10.", "10").replace("7460.", "7460")
    sheet = csv_of(header, "Energy (keV),count\n{kev_rows}")
    corrected = header.replace(": eV", ": keV").replace(": 10", ": 0.01").replace("7460", "7.46")
    expect run_command("from-csv --set XUNITS=keV", input: sheet) == CommandResult {
      stdout: with_crlf(nickel_msa(corrected)),
      stderr: """
        emsa: standard input: changed #XPERCHAN from "10" to "0.01" to suit the data
        emsa: standard input: changed #OFFSET from "7460" to "7.46" to suit the data

        """,
    }
  })
}

test "--set doesn't put a CSV's own point count right" with scenarios {
  sheet = "#NPOINTS     ,: 4\nenergy,count\n1,5\n2,6\n3,7\n"
  with_samples(() => {
    expect run_command("from-csv --required '' --set TITLE=cropped", input: sheet)
      == refused("#NPOINTS declares 4 points, but the data has 3")
  })
}

test "--set doesn't choose between lines with different names" with scenarios {
  with_samples(() => {
    write_file("angles.msa", oxygen_msa("{oxygen_header}\n##ALPHA-1    : 3.1\n##ALPHA-2    : 4.2"))
    command = "from-csv --required '' --header angles.msa --set '##ALPHA=9'"
    expect run_command(command, input: "eV,Net\n531.9,12.5\n532.0,1031.0\n") == refused(
      `can't set ##ALPHA, since its lines have different names: "##ALPHA-1" and "##ALPHA-2"`
    )

    sheet = counts_csv.replace("#OWNER", "#TIME-ZONE   ,: UTC\n#OWNER")
    expect run_command("from-csv --set TIME=10:00", input: sheet)
      == refused(`can't set #TIME, since its lines have different names: "#TIME" and "#TIME-ZONE"`)
  })
}

test "a wrong setting exits with 2, and so does one for to-csv" with scenarios {
  with_samples(() => {
    arguments = each("OWNER", "OFFSET=1", "CHECKSUM=1", "A=1 --set a=2", "'A=1\n#B: 2'")
    wrong = run_command("from-csv counts.csv --set {arguments}")
    expect wrong.exit_code == 2 and wrong.stdout == "" and wrong.stderr.starts_with("emsa: --set")
    expect run_command("to-csv counts.msa --set OWNER=me").exit_code == 2
  })
}
