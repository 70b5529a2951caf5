// Matching the diary's names to the files.
import server/scenarios { CommandResult, read_file_bytes, run_command, write_file }
import ../collars { download, january, standing }
import ../main { with_tool }
import ./farm { flagged_report, run_with_diary, write_history, write_two_runs }

// Runs the command on 2027-01-02, with a short first download for each of these cows.
fn run_on_new_cows(text: Str, cows: [Str]) -> CommandResult {
  for cow in cows { write_file("{cow}.bin", standing(9)) }
  run_with_diary(text, "2027-01-02 09:00", cows.map(cow => "{cow}.bin").join(" "))
}

test "a flagged cow's lines count together, with or without her zeros" with scenarios {
  with_tool(() => {
    write_two_runs()
    for (text, advice) in [
      (
        "2026-06-01 calved 0412\n2026-12-01 in-calf 412\n",
        "don't inseminate: in calf, have her checked",
      ),
      (
        "2026-06-01 calved 412\n2026-12-20 empty 00412\n2026-12-01 in-calf 0412\n",
        "inseminate now, until 2027-01-02 20:00",
      ),
      ("2027-01-02 served 412\n2026-12-12 served 412\n", "already served 2027-01-02"),
    ] {
      expect run_with_diary(text, "2027-01-02 09:00", "a/0412.bin")
        == CommandResult { stdout: flagged_report("2027-01-02 02:00 to 05:00", advice) }
    }

    both_ways = "2026-09-01 calved 0412\n2026-12-12 served 412\n"
    late = "too late to inseminate since 2027-01-02 20:00"
    expect run_with_diary(both_ways, "2027-01-02 20:00", "b/0412.bin")
      == CommandResult { stdout: flagged_report("2027-01-02 11:00 to 14:00", late) }
  })
}

test "a cow is due whatever zeros lead her number, and keeps her file's name" with scenarios {
  with_tool(() => {
    text =
      "2026-12-12 served 007\n2026-12-13 served 0\n2026-12-14 served 230\n2026-12-09 served 0230\n"
    expect run_on_new_cows(text, ["7", "000", "0230"]) == CommandResult {
      stdout: """
        Likely in heat: 0 cows
        Not yet assessable: 3 cows
          000   0 of 1 baseline days
                due in heat, 20 days after 2026-12-13
          0230  0 of 1 baseline days
                due in heat, 19 days after 2026-12-14
          7     0 of 1 baseline days
                due in heat, 21 days after 2026-12-12

        """,
    }
  })
}

test "a cow's number may be of any length" with scenarios {
  with_tool(() => {
    text =
      "2026-12-12 served 372214123456789012345678\n2026-12-15 served 000372214123456789012345679\n"
    expect run_on_new_cows(text, ["0372214123456789012345678", "372214123456789012345679"])
      == CommandResult {
        stdout: """
          Likely in heat: 0 cows
          Not yet assessable: 2 cows
            0372214123456789012345678  0 of 1 baseline days
                                       due in heat, 21 days after 2026-12-12
            372214123456789012345679   0 of 1 baseline days
                                       due in heat, 18 days after 2026-12-15

          """,
      }
  })
}

test "only a number's leading zeros are passed over" with scenarios {
  with_tool(() => {
    text = "2026-12-12 served 5550\n2026-12-12 served +555\n2026-12-12 served A7\n2026-09-01 calved 0A07\n"
    expect run_on_new_cows(text, ["0555", "A07"]) == CommandResult {
      exit_code: 1,
      stdout: """
        Likely in heat: 0 cows
        Not assessed: 4 cows
          +555  no file was given
                due in heat, 21 days after 2026-12-12
          0A07  no file was given
          5550  no file was given
                due in heat, 21 days after 2026-12-12
          A7    no file was given
                due in heat, 21 days after 2026-12-12
        Not yet assessable: 2 cows
          0555  0 of 1 baseline days
          A07   0 of 1 baseline days

        """,
      stderr: """
        collar: no file was given for cow +555
        collar: no file was given for cow 0A07
        collar: no file was given for cow 5550
        collar: no file was given for cow A7

        """,
    }
  })
}

test "a cow in the diary with no file is named, and her history is left alone" with scenarios {
  with_tool(() => {
    write_history([january(6)], 180)
    saved = read_file_bytes("herd/a.history")
    write_file("0412.bin", standing(3))
    write_file("diary.txt", "2026-09-01 calved a\n2026-09-01 empty 413\n2026-09-01 calved 0412\n")
    expect run_command("--history herd --diary diary.txt --now '2027-01-07 12:00' 0412.bin")
      == CommandResult {
        exit_code: 1,
        stdout: """
          Likely in heat: 0 cows
          Not assessed: 2 cows
            413   no file was given
            a     no file was given
          Not yet assessable: 1 cow
            0412  0 of 7 baseline days

          """,
        stderr: "collar: no file was given for cow 413\ncollar: no file was given for cow a\n",
      }

    expect read_file_bytes("herd/a.history") == saved
    expect read_file_bytes("herd/413.history") is none
  })
}

test "a cow with no file is listed once, by the diary's name for her" with scenarios {
  // A line that writes her another way changes nothing, whether it comes first or last.
  (before, after) = each(("", ""), ("2026-09-01 calved 977\n", ""), ("", "2026-09-01 calved 977\n"))
  with_tool(() => {
    text = "{before}2026-12-12 served 0977\n2026-09-01 calved 88\n2026-12-15 served 230\n{after}"
    expect run_on_new_cows(text, ["0230"]) == CommandResult {
      exit_code: 1,
      stdout: """
        Likely in heat: 0 cows
        Not assessed: 2 cows
          0977  no file was given
                due in heat, 21 days after 2026-12-12
          88    no file was given
        Not yet assessable: 1 cow
          0230  0 of 1 baseline days
                due in heat, 18 days after 2026-12-15

        """,
      stderr: "collar: no file was given for cow 0977\ncollar: no file was given for cow 88\n",
    }
  })
}

test "a file is assessed though the diary would refuse her name" with scenarios {
  calm = [2, 11].map(hour => download(january(1, hour), [210, 210, 210]))
  busy = [2, 11].map(hour => download(january(2, hour), [900, 900, 900]))
  flagged = """
    Likely in heat: 1 cow
      12 Daisy  2027-01-02 02:00 to 05:00, 900 steps an hour against her usual 210
                2027-01-02 11:00 to 14:00, 900 steps an hour against her usual 210

    """

  with_tool(() => {
    write_file("a/12 Daisy.bin", (calm + busy).join([]))
    write_file("a/0230.bin", standing(9))

    // The service is part of the comment, or 0230 would be due.
    text = "\u{feff}# Services\u{c}2026-12-12 served 0230\n2026-09-01 calved 230\n"
    advice = "            no advice: she isn't in the diary\n"
    expect run_with_diary(text, "2027-01-02 14:00", "'a/12 Daisy.bin' a/0230.bin")
      == CommandResult {
        stdout: "{flagged}{advice}Not yet assessable: 1 cow\n  0230      0 of 1 baseline days\n",
      }

    // This hour has no baseline days, but the heat's own hours do.
    write_file("b/12 Daisy.bin", download(january(2, 16), [210]))
    expect run_command("--history herd --min-days 1 'b/12 Daisy.bin'")
      == CommandResult { stdout: flagged }
  })
}
