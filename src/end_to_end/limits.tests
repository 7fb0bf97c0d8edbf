// Limits that README.md gives, and that no other subject's tests show.
import server/scenarios { CommandResult, read_file, run_command }
import ./fixtures { counts_csv, counts_msa, refused, with_samples }

test "if an option is given twice, the last one wins" with scenarios {
  with_samples(() => {
    command = "to-csv counts.msa -r SIGNALTYPE -r TITLE --unit keV --unit eV -o a.csv -o b.csv"
    expect run_command(command) == CommandResult {}
    expect read_file("a.csv") is none and read_file("b.csv") == counts_csv
    expect run_command("from-csv --header x --header counts.msa", input: "1,2").exit_code == 0
  })
}

test "UTF-16 is refused, though not for its encoding" with scenarios {
  with_samples(() => {
    file = counts_msa.char_list().map(char => "{char}\u{0}").join("")
    expect run_command("to-csv", input: file) == refused("required keyword #SPECTRUM is missing")
  })
}

test "a step of zero passes" with scenarios {
  with_samples(() => {
    expect run_command("to-csv", input: counts_msa.replace(": 0.1", ": 0")).stdout
      .ends_with("531.8,6694.\n531.8,5034.\n")
  })
}

test "with --header, an empty CSV has no points, and names that are numbers are one"
    with scenarios {
  (sheet, data) = each(("", ""), ("0,1\n5,7\n6,8\n", "0, 1\r\n5, 7\r\n6, 8\r\n"))
  with_samples(() => {
    expect run_command("from-csv --header counts.msa", input: sheet).stdout
      .ends_with("Starts Here\r\n{data}#ENDOFDATA   : \r\n")
  })
}

test "--unit leaves XLABEL alone, and a unit on XUNITS's own name" with scenarios {
  file = counts_msa.replace("#XUNITS      : eV", "#XUNITS -eV: eV\r\n#XLABEL: Energy (eV)")
  with_samples(() => {
    expect run_command("to-csv --unit keV", input: file).stdout
      .contains("#XUNITS -eV,: keV\n#XLABEL,: Energy (eV)\n")
  })
}
