// Refusing a file whose energy units disagree.
import server/scenarios { CommandResult, run_command, write_file }
import ./fixtures {
  csv_of, kev_rows, nickel_header, nickel_msa, nickel_with_offset, oxygen_header, oxygen_msa,
  refused, with_crlf, with_samples,
}

test "units that agree are accepted, however they're written" with scenarios {
  with_samples(() => {
    header = nickel_with_offset("#OFFSET KEV  : 7.46")
      .replace(": eV", ": keV")
      .replace("#XPERCHAN    : 10.", "#XPERCHAN -keV/ch: 0.01")
    sheet = csv_of(header, "energy_keV,counts per eV\n{kev_rows}")
    expect run_command("from-csv", input: sheet)
      == CommandResult { stdout: with_crlf(nickel_msa(header)) }
  })
}

test "a column in keV is refused under a header in eV" with scenarios {
  with_samples(() => {
    sheet = csv_of(nickel_header, "Energy (keV),Counts\n{kev_rows}")
    expect run_command("from-csv", input: sheet)
      == refused("energy units disagree: #XUNITS is in eV, but the energy column is in keV")
  })
}

test "a step in eV isn't added to an offset in keV, whatever is required" with scenarios {
  with_samples(() => {
    header = "#DATATYPE: Y\n#XPERCHAN -eV: 10.\n#OFFSET -keV: 7.46\n"
    file = "{header}#SPECTRUM:\n12,\n5034,\n503,\n#ENDOFDATA:\n"
    expect run_command("to-csv --required ''", input: file)
      == refused("energy units disagree: #XPERCHAN is in eV, but #OFFSET is in keV")
  })
}

test "pairs are refused for mixed units too, though they don't need the offset" with scenarios {
  with_samples(() => {
    file = nickel_msa(nickel_with_offset("#OFFSET (keV): 7.46"))
      .replace(": eV", ": Energy Loss (EV)")
      .replace(": Y\n", ": XY\n")
      .replace("12,\n5034,\n503,\n", "7460, 12\n7470, 5034\n7490, 503\n")
    expect run_command("to-csv", input: file)
      == refused("energy units disagree: #XUNITS is in eV, but #OFFSET is in keV")
  })
}

test "a step or an offset in another unit isn't read as eV" with scenarios {
  with_samples(() => {
    milli = oxygen_msa(oxygen_header.replace("#XPERCHAN    : 0.1", "#XPERCHAN -meV: 100"))
    reason = "energy units disagree: #XUNITS is in eV, but the unit on #XPERCHAN isn't eV or keV"
    expect run_command("to-csv --required ''", input: milli) == refused(reason)

    write_file("milli.msa", milli)
    expect run_command("from-csv --required '' --header milli.msa --set XUNITS=meV", input: "1,2")
      == CommandResult { exit_code: 1, stderr: "emsa: milli.msa: {reason}\n" }

    voltage = oxygen_msa(oxygen_header.replace("#OFFSET      : 531.8", "#OFFSET-VOLTAGE: 5"))
    expect run_command("to-csv --required ''", input: voltage)
      == refused(reason.replace("XPERCHAN", "OFFSET"))
  })
}

test "an offset in another unit is refused beside a column in eV, even for pairs" with scenarios {
  rows = "Energy (eV),count\n531.8,4066.\n531.9,3996.\n532.5,5015.\n"
  sheet = csv_of("#DATATYPE    : XY\n#OFFSET-VOLTAGE: 5", rows)
  with_samples(() => {
    expect run_command("from-csv --required ''", input: sheet) == refused(
      "energy units disagree: the energy column is in eV, but the unit on #OFFSET isn't eV or keV"
    )
  })
}
