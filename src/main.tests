// These tests run the real main on a simulated machine. They cover its files and exit codes, and
// end_to_end/ has a file for each other subject.
import server/scenarios {
  CommandResult, check_all_or_nothing, check_concurrent, read_file, run_command, start_command,
  write_file,
}
import ./end_to_end/fixtures { counts_csv, counts_msa, pairs_msa, with_samples, zero_loss_msa }

pub fn with_files(files: [(Str, [u8])], scene: fn()) {
  scenarios.run(main, autostart: false, files: files, scene)
}

test "--out writes a file, unless the input is refused" with scenarios {
  with_samples(() => {
    expect run_command("to-csv counts.msa -o new.csv") == CommandResult {}
    expect read_file("new.csv") == counts_csv
    expect run_command("to-csv -o new.csv", input: "nonsense").exit_code == 1
    expect read_file("new.csv") == counts_csv
    expect run_command("to-csv -o other.csv", input: "nonsense").exit_code == 1
    expect read_file("other.csv") is none
    expect run_command("to-csv counts.msa -o nowhere/new.csv").exit_code == 3
  })
}

test "the input is never overwritten" with scenarios {
  with_samples(() => {
    expect run_command("to-csv counts.msa -o ./counts.msa")
      == CommandResult { exit_code: 2, stderr: "emsa: --out names the input file\n" }
    expect read_file("counts.msa") == counts_msa
  })
}

test "the input isn't overwritten with --unit either" with scenarios {
  with_samples(() => {
    write_file("zero.msa", zero_loss_msa)
    expect run_command("to-csv zero.msa --unit keV --out ./zero.msa")
      == CommandResult { exit_code: 2, stderr: "emsa: --out names the input file\n" }
    expect read_file("zero.msa") == zero_loss_msa
  })
}

test "whatever fails, the output is the old file or the new one" with scenarios {
  with_samples(() => {
    write_file("out.msa", pairs_msa)
    check_all_or_nothing("from-csv counts.csv -o out.msa", reads: ["to-csv out.msa"])
  })
}

test "a file is never seen half written" with scenarios {
  with_samples(() => {
    write_file("out.msa", pairs_msa)
    check_concurrent("from-csv counts.csv -o out.msa", "to-csv out.msa")
  })
}

test "a missing file or a wrong command exits with 2" with scenarios {
  with_samples(() => {
    expect run_command("to-csv x")
      == CommandResult { exit_code: 2, stderr: "emsa: can't read \"x\": no such file or folder\n" }
    expect run_command("sideways").exit_code == 2
    expect run_command("--help").stdout.contains("to-csv")
  })
}

test "a reader that goes away ends the tool with 141" with scenarios {
  with_samples(() => {
    process = start_command("to-csv counts.msa")
    process.close_output()
    expect process.wait_for_exit(1m) == 141
  })
}

// Each command line has two faults.
test "the options are checked first, then the files, and then what's in them" with scenarios {
  (command, first_fault) = each(
    ("to-csv --required A,A --unit nm", "--unit takes eV or keV"),
    ("from-csv --set A --required A,A", "--required lists a keyword twice"),
    ("from-csv --header x --set A", "--set takes KEYWORD=VALUE"),
    ("from-csv x --header counts.msa -o counts.msa", "--out names the --header file"),
    ("from-csv x --header counts.csv", "can't read \"x\""),
    ("from-csv counts.msa --header counts.csv -o counts.msa", "--out names the input file"),
    ("from-csv counts.msa --header counts.csv", "counts.csv: required keyword #SPECTRUM"),
  )
  with_samples(() => {
    expect run_command(command).stderr.starts_with("emsa: {first_fault}")
  })
}
