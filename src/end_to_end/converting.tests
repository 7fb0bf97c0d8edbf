// Converting the points in each direction, and choosing between counts alone and pairs.
import server/scenarios { CommandResult, run_command }
import ./fixtures {
  counts_csv, counts_msa, csv_of, msa_of, pairs_msa, refused, with_crlf, with_samples,
  zero_loss_counts, zero_loss_header,
}

test "counts alone become CSV with their energies" with scenarios {
  with_samples(() => {
    expect run_command("to-csv counts.msa") == CommandResult { stdout: counts_csv }
    expect run_command("to-csv", input: counts_msa) == CommandResult { stdout: counts_csv }
    expect run_command("to-csv -", input: "\u{feff}{counts_msa}#CHECKSUM    : 31337\r\n")
      == CommandResult { stdout: counts_csv }
  })
}

test "pairs become CSV as they were spelled" with scenarios {
  with_samples(() => {
    expect run_command("to-csv", input: pairs_msa).stdout
      .ends_with("energy,count\n8020.0,112\n8030.0,968\n8040.5,1.204E+03\n8050.0,431\n")
  })
}

test "an old Mac's file becomes CSV without its checksums" with scenarios {
  file = "\u{feff}{zero_loss_header}\n##NOTE       : holder \"B\", tilted\n#CHECKSUM    : 1\n"
    + "#SPECTRUM    : Data follow\n{zero_loss_counts}\n#ENDOFDATA   : \n#CRC32C      : 0F\n"
  rows = "##NOTE       ,\": holder \"\"B\"\", tilted\"\n#SPECTRUM    ,: Data follow\n"
    + "energy,count\n-0.50,12.\n-0.25,9.1E+03\n0.00,88000.\n0.25,8950.\n"
  with_samples(() => {
    expect run_command("to-csv", input: file.replace("\n", "\r"))
      == CommandResult { stdout: csv_of(zero_loss_header, rows) }
  })
}

test "a round trip gives back the same file, in either layout" with scenarios {
  with_samples(() => {
    expect run_command("from-csv counts.csv") == CommandResult { stdout: counts_msa }
    pairs_csv = run_command("to-csv", input: pairs_msa).stdout
    expect run_command("from-csv", input: pairs_csv) == CommandResult { stdout: pairs_msa }
  })
}

test "moving one energy turns counts alone into pairs" with scenarios {
  with_samples(() => {
    moved = run_command("from-csv", input: counts_csv.replace("532.3,", "532.3000001,"))
    expect moved.exit_code == 0
    expect moved.stdout.contains("#DATATYPE    : XY\r\n")
    expect moved.stdout.ends_with("532.2, 6694.\r\n532.3000001, 5034.\r\n#ENDOFDATA   : \r\n")
    expect moved.stderr.lines() == [
      `emsa: standard input: changed #NCOLUMNS from "4." to "1" to suit the data`,
      `emsa: standard input: changed #DATATYPE from "Y" to "XY" to suit the data`,
    ]
  })
}

test "pairs keep their own header's offset and step, even if they're stale" with scenarios {
  header =
    "#NPOINTS     : 3\n#NCOLUMNS    : 4.\n#DATATYPE    : Y\n#XPERCHAN    : 5\n#OFFSET      : 100"
  sheet = csv_of(header, "energy,count\n0.1,5\n0.2,6\n0.30000000000000004,7\n")
  corrected = header.replace(": 4.", ": 1").replace(": Y", ": XY")
  with_samples(() => {
    expect run_command("from-csv --required ''", input: sheet) == CommandResult {
      stdout: with_crlf(msa_of(corrected, "0.1, 5\n0.2, 6\n0.30000000000000004, 7")),
      stderr: """
        emsa: standard input: changed #NCOLUMNS from "4." to "1" to suit the data
        emsa: standard input: changed #DATATYPE from "Y" to "XY" to suit the data

        """,
    }
  })
}

test "swapped columns are refused, though the counts' name states a unit" with scenarios {
  with_samples(() => {
    swapped = "Intensity (counts/eV),Energy (eV)\n5,100\n9,110\n4,120\n"
    reason = `the columns look swapped: the energies must come first, not "Intensity (counts/eV)"`
    expect run_command("from-csv --required '' {each("--set XUNITS=eV", "")}", input: swapped)
      == refused("line 1: {reason}")

    both = "Energy (eV),Energy deposited\n100,5\n110,9\n120,4\n"
    header = "#DATATYPE    : Y\n#XPERCHAN    : 10\n#OFFSET      : 100"
    expect run_command("from-csv --required ''", input: both)
      == CommandResult { stdout: with_crlf(msa_of(header, "5,\n9,\n4,")) }
  })
}
