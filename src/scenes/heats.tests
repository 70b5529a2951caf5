// Who is flagged or worth watching, and for which hours.
import server/scenarios { CommandResult, run_command, write_file }
import ../collars { download, january, recording }
import ../main { with_tool }
import ./farm {
  flagged_report, run_with_diary, save_baseline, write_heat_with_a_gap, write_history,
}

test "a heat that spans midnight and two downloads is reported whole" with scenarios {
  with_tool(() => {
    command = "--history herd --min-days 1 a.bin"
    write_file("a.bin", download(january(6, 22), [180, 180, 180]))
    expect run_command(command).exit_code == 0

    write_file("a.bin", download(january(7, 22), [900, 900]))
    expect run_command(command).stdout.starts_with("Likely in heat: 0 cows")

    write_file("a.bin", download(january(8), [900]))
    expect run_command(command).stdout.contains("a  2027-01-07 22:00 to 2027-01-08 01:00")
  })
}

test "a dip every third hour doesn't hide a long heat" with scenarios {
  paces = List.filled_by(15, index => if index % 3 == 2 { 390 } else { 900 })
  with_tool(() => {
    save_baseline(january(1, 2), hours: 15)
    write_file("0412.bin", download(january(2, 2), paces))
    stdout = flagged_report("2027-01-02 02:00 to 16:00", "inseminate now, until 2027-01-02 20:00")
    expect run_with_diary("2026-09-01 calved 412", "2027-01-02 17:00", "0412.bin")
      == CommandResult { stdout }
  })
}

test "an hour that wasn't recorded doesn't split a run" with scenarios {
  with_tool(() => {
    write_heat_with_a_gap()
    expect run_with_diary("2026-09-01 calved 412", "2027-01-02 08:00", "a/0412.bin")
      == CommandResult {
        stdout: flagged_report("2027-01-02 03:00 to 08:00", "inseminate 2027-01-02 09:00 to 21:00"),
      }
  })
}

test "a download's pause doesn't hide a heat, then or when she's due" with scenarios {
  text = "2026-09-01 calved 412"
  with_tool(() => {
    save_baseline(january(1, 4), hours: 6)
    until_pause = download(january(2, 6), [900], minutes: 18)
    write_file("0412.bin", download(january(2, 4), [900, 900]) + until_pause)
    expect run_with_diary(text, "2027-01-02 06:30", "0412.bin").stdout.contains("Worth watching")

    until_nine = recording(january(2, 6, 43), minutes: 137, steps: 137 * 15)
    write_file("0412.bin", until_nine + download(january(2, 9, 1), [210]))
    expect run_with_diary(text, "2027-01-02 12:00", "0412.bin") == CommandResult {
      stdout: flagged_report("2027-01-02 04:00 to 09:00", "inseminate now, until 2027-01-02 22:00"),
    }

    write_file("0412.bin", download(january(23, 4), [180]))
    stdout = run_with_diary(text, "2027-01-23 06:00", "0412.bin").stdout
    expect stdout.ends_with("due in heat, 21 days after 2027-01-02\n")
  })
}

test "the next download doesn't clear her while it's time to inseminate" with scenarios {
  text = "2026-09-01 calved 412"
  times = "2027-01-02 01:00 to 05:00"
  with_tool(() => {
    save_baseline(january(1), hours: 12)
    write_file("0412.bin", download(january(2, 1), [900, 900, 900, 900, 210]))
    expect run_with_diary(text, "2027-01-02 06:00", "0412.bin")
      == CommandResult { stdout: flagged_report(times, "inseminate 2027-01-02 07:00 to 19:00") }

    write_file("0412.bin", download(january(2, 6), List.filled(6, 210)))
    expect run_with_diary(text, "2027-01-02 12:00", "0412.bin")
      == CommandResult { stdout: flagged_report(times, "inseminate now, until 2027-01-02 19:00") }

    // It takes no diary, and the time now makes no difference.
    expect run_command("--history herd --min-days 1 --now '2027-03-01 12:00' 0412.bin").stdout
      == "Likely in heat: 1 cow\n  0412  {times}, 900 steps an hour against her usual 210\n"
  })
}

test "a heat's 18th hour flags her, even with no baseline, and its 19th doesn't" with scenarios {
  with_tool(() => {
    write_heat_with_a_gap()
    write_file("b/0412.bin", download(january(2, 20), [210]))
    write_file("c/0412.bin", download(january(2, 21), [210]))
    expect run_command("--history herd a/0412.bin").exit_code == 0

    stdout = flagged_report("2027-01-02 03:00 to 08:00", "inseminate now, until 2027-01-02 21:00")
    expect run_with_diary("2026-09-01 calved 412", "2027-01-02 20:59", "b/0412.bin")
      == CommandResult { stdout }
    expect run_command("--history herd --min-days 1 c/0412.bin") == CommandResult {
      stdout: "Likely in heat: 0 cows\nNot yet assessable: 1 cow\n  0412  0 of 1 baseline days\n",
    }
  })
}

test "a heat that's over isn't flagged again by later downloads" with scenarios {
  with_tool(() => {
    command = "--history herd --min-days 1 a.bin"
    for (day, pace) in [(7, 180), (8, 180), (9, 900)] {
      write_file("a.bin", download(january(day, 2), [pace, pace, pace]))
      expect run_command(command).stdout.starts_with("Likely in heat: 1 cow") == (day == 9)
    }

    write_file("a.bin", download(january(10, 2), [180, 180, 180]))
    expect run_command(command) == CommandResult {
      stdout: """
        Likely in heat: 0 cows
        No sign of heat: 1 cow
          a  3 hours assessed up to 2027-01-10 05:00, 180 steps an hour against her usual 180

        """,
    }
  })
}

test "a heat that has just begun is worth watching, and comes after those in heat" with scenarios {
  with_tool(() => {
    command = "--history herd --min-days 1 a.bin b.bin c.bin"
    for cow in ["a", "b", "c"] {
      write_file("{cow}.bin", download(january(7, 20), [180, 180, 180, 180]))
    }

    expect run_command(command).exit_code == 0

    write_file("a.bin", download(january(8, 20), [180]))
    write_file("b.bin", download(january(8, 20), [900, 180, 840, 960]))
    write_file("c.bin", download(january(8, 20), [180, 900, 900, 900]))
    expect run_command(command) == CommandResult {
      stdout: """
        Likely in heat: 1 cow
          c  2027-01-08 21:00 to 2027-01-09 00:00, 900 steps an hour against her usual 180
        Worth watching: 1 cow
          b  raised since 2027-01-08 22:00, 900 steps an hour against her usual 180
        Not assessed: 1 cow
          a  too few hours were recorded

        """,
    }
  })
}

test "a rise is followed back into an earlier download, but not on into a later one"
    with scenarios {
  with_tool(() => {
    write_history([january(6)], 180)
    write_file("first/a.bin", download(january(7), [600]))
    write_file("second/a.bin", download(january(7, 1), [1200]))
    for (folder, pace) in [("first", 600), ("second", 900), ("first", 600)] {
      expect run_command("TZ=EST5 --history herd --min-days 1 {folder}/a.bin") == CommandResult {
        stdout: """
          Likely in heat: 0 cows
          Worth watching: 1 cow
            a  raised since 2027-01-06 19:00, {pace} steps an hour against her usual 180

          """,
      }
    }
  })
}

test "a rise is worth watching though a few minutes or a still stretch follow it" with scenarios {
  (rest, line) = each(
    (download(january(7, 3), [180], minutes: 19), ""),
    (
      download(january(7, 3), [0, 0, 0, 0, 0, 0]),
      "     no steps 2027-01-07 03:00 to 09:00, check her and her collar\n",
    ),
  )

  with_tool(() => {
    write_history([january(6)], 180)
    write_file("a.bin", download(january(7), [180, 180, 900]) + rest)
    result = run_command("--history herd --min-days 1 a.bin")
    expect result.exit_code == if line.is_empty() { 0 } else { 1 }
    expect result.stdout == """
      Likely in heat: 0 cows
      Worth watching: 1 cow
        a  raised since 2027-01-07 02:00, 900 steps an hour against her usual 180
      {line}
      """
  })
}
