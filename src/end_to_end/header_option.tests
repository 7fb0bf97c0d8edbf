// Borrowing another file's header, with from-csv --header.
import server/scenarios { CommandResult, read_file, run_command, write_file }
import ../main { with_files }
import ./fixtures { msa_of, net_csv, oxygen_msa, refused, with_crlf, with_samples }

const grain_header = """
  #FORMAT      : EMSA/MAS Spectral Data File
  #VERSION     : 1.0
  #TITLE       : Nickel oxide, grain 4
  #DATE        : 06-JAN-2027
  #TIME        : 09:30
  #OWNER       : Microscopy Lab
  #NPOINTS     : 6.
  #NCOLUMNS    : 2.
  #XUNITS      : keV
  #YUNITS      : counts
  #DATATYPE    : Y
  #XPERCHAN    : 0.010
  #OFFSET      : 7.44
  #BEAMKV   -kV: 120.0
  #SPECTRUM    : Data follow
  """

const grain_end = "#ENDOFDATA   : End of data"

const grain_msa: Text = with_crlf(
  "{grain_header}\n40., 52.,\n310., 780.,\n295., 48.,\n{grain_end}\n#CHECKSUM    : 1234\n"
)

const old_msa = """
  #FORMAT      : EMSA/MAS Spectral Data File
  #VERSION     : 1.0
  #TITLE       : Copper grid,
  #TITLE       : second visit
  #DATE        : 06-JAN-2027
  #TIME        : 09:30
  #COMMENT     : no owner was recorded
  #NPOINTS     : 3
  #NCOLUMNS    : 3
  #XUNITS      : eV
  #YUNITS      : counts
  #DATATYPE    : Y
  #XPERCHAN    : 5
  #OFFSET      : 8000
  #BEAMKV   -kV: 120.0
  #SPECTRUM    : Spectral Data Starts Here
  1, 2, 3,
  #ENDOFDATA   :\u{20}

  """

const lenders: [(Str, [u8])] = [
  ("net.csv", net_csv),
  ("grain.msa", grain_msa),
  ("old.msa", old_msa),
]

test "--header borrows a header, but not its data or its checksum" with scenarios {
  header = grain_header.replace(": 6.", ": 3").replace("7.44", "7.46")
  with_files(lenders, () => {
    expect run_command("from-csv net.csv --header grain.msa") == CommandResult {
      stdout: with_crlf("{header}\n266.5, 736.0,\n250.5,\n{grain_end}\n"),
      stderr: """
        emsa: net.csv: changed #NPOINTS from "6." to "3" to suit the data
        emsa: net.csv: changed #OFFSET from "7.44" to "7.46" to suit the data

        """,
    }
  })
}

test "a borrowed header takes settings, and describes pairs" with scenarios {
  command = "from-csv --header old.msa --set '##stage=tilt=15' --set 'title=Copper, net'"
    + " --set beamkv=200 --set 'OWNER=Microscopy Lab'"
  header = """
    #FORMAT      : EMSA/MAS Spectral Data File
    #VERSION     : 1.0
    #TITLE       : Copper, net
    #DATE        : 06-JAN-2027
    #TIME        : 09:30
    #COMMENT     : no owner was recorded
    #OWNER       : Microscopy Lab
    #NPOINTS     : 3
    #NCOLUMNS    : 1
    #XUNITS      : eV
    #YUNITS      : counts
    #DATATYPE    : XY
    #XPERCHAN    : 10
    #OFFSET      : 8020
    #BEAMKV   -kV: 200
    ##STAGE      : tilt=15
    """
  with_files(lenders, () => {
    expect run_command(command, input: "8020,112\n8030,968\n8050,431\n") == CommandResult {
      stdout: with_crlf(msa_of(header, "8020, 112\n8030, 968\n8050, 431")),
      stderr: """
        emsa: standard input: changed #NCOLUMNS from "3" to "1" to suit the data
        emsa: standard input: changed #DATATYPE from "Y" to "XY" to suit the data
        emsa: standard input: changed #XPERCHAN from "5" to "10" to suit the data
        emsa: standard input: changed #OFFSET from "8000" to "8020" to suit the data

        """,
    }
  })
}

test "a header that's borrowed for one point gets a step, and keeps its CHOFFSET" with scenarios {
  header = "#NPOINTS     : 3.\n#DATATYPE    : XY\n#XPERCHAN    : varies\n#CHOFFSET    : -802"
  fitted = """
    #FORMAT      : EMSA/MAS Spectral Data File
    #VERSION     : 1.0
    #NPOINTS     : 1
    #NCOLUMNS    : 1
    #DATATYPE    : Y
    #XPERCHAN    : 1
    #CHOFFSET    : -802
    #OFFSET      : 8030.0
    """
  with_samples(() => {
    write_file("pairs.msa", with_crlf(msa_of(header, "8020, 112\n8030, 968\n8045, 431")))
    expect run_command("from-csv --required '' --header pairs.msa", input: "8030.0,968\n")
      == CommandResult {
        stdout: with_crlf(msa_of(fitted, "968,")),
        stderr: """
          emsa: standard input: changed #NPOINTS from "3." to "1" to suit the data
          emsa: standard input: changed #DATATYPE from "XY" to "Y" to suit the data
          emsa: standard input: changed #XPERCHAN from "varies" to "1" to suit the data

          """,
      }
  })
}

test "a header that's all in meV is borrowed, and its titles become one" with scenarios {
  header = """
    #NPOINTS     : 3
    #XUNITS      : meV
    #DATATYPE    : Y
    #XPERCHAN -meV: 2
    #OFFSET -meV : 40
    ##ALPHA-1    : 3.1
    ##ALPHA-2    : 4.2
    """
  added = "#FORMAT      : EMSA/MAS Spectral Data File\n#VERSION     : 1.0\n"
  fitted = header.replace("#XUNITS", "#NCOLUMNS    : 1\n#XUNITS")
  file = msa_of("{added}#TITLE       : Phonons, net\n{fitted}", "5,\n9,\n4,")
  command = "from-csv --required '' --header phonon.msa --set 'TITLE=Phonons, net'"
  with_samples(() => {
    write_file("phonon.msa", oxygen_msa("#TITLE       : Phonons\n#Title: second line\n{header}"))
    expect run_command(command, input: "energy,count\n40,5\n42,9\n44,4\n")
      == CommandResult { stdout: with_crlf(file) }
  })
}

test "a borrowed header is checked against the list and the CSV" with scenarios {
  with_files(lenders, () => {
    expect run_command("from-csv --header old.msa", input: net_csv)
      == refused("required keyword #OWNER is missing")
    expect run_command("from-csv --header old.msa --set OWNER=lab", input: net_csv)
      == refused("energy units disagree: #XUNITS is in eV, but the energy column is in keV")

    row = each("#OWNER,: me", "#SPECTRUM,:", "#CHECKSUM,: 1")
    expect run_command("from-csv --header grain.msa", input: "{row}\n{net_csv}")
      == refused("the CSV has header rows of its own, so it can't take --header")
  })
}

test "a file that to-csv refuses can't be borrowed from, and is named" with scenarios {
  with_files(lenders, () => {
    write_file("cut.msa", grain_msa.replace("295., 48.,\r\n", ""))
    expect run_command("from-csv net.csv --header cut.msa") == CommandResult {
      exit_code: 1,
      stderr: "emsa: cut.msa: #NPOINTS declares 6 points, but the data has 4\n",
    }
  })
}

test "the borrowed file is never overwritten" with scenarios {
  with_files(lenders, () => {
    expect run_command("from-csv net.csv --header grain.msa --out ./grain.msa")
      == CommandResult { exit_code: 2, stderr: "emsa: --out names the --header file\n" }
    expect read_file("grain.msa") == grain_msa
  })
}

test "--header exits with 2 for a missing file, for -, and for to-csv" with scenarios {
  with_files(lenders, () => {
    write_file("-", grain_msa)
    expect run_command("from-csv net.csv --header {each("x", "-")}", input: grain_msa).exit_code
      == 2
    expect run_command("to-csv old.msa -r '' --header grain.msa").exit_code == 2
  })
}
