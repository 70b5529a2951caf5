// What a cow is compared with, and when she can be cleared.
import server/scenarios { CommandResult, read_file_bytes, run_command, write_file }
import ../collars { download, january, recording }
import ../main { with_tool }
import ./farm { write_history }

test "each cow is compared with her own earlier days" with scenarios {
  with_tool(() => {
    write_file("calm.bin", download(january(6, 2), [180, 180, 180]))
    write_file("lively.bin", download(january(6, 2), [900, 900, 900]))
    expect run_command("--history herd --min-days 1 calm.bin lively.bin").exit_code == 0

    for cow in ["calm", "lively", "new"] {
      write_file("{cow}.bin", download(january(7, 2), [900, 900, 900]))
    }

    command = "--history herd --min-days 1 new.bin lively.bin calm.bin"
    stdout = """
      Likely in heat: 1 cow
        calm    2027-01-07 02:00 to 05:00, 900 steps an hour against her usual 180
      Not yet assessable: 1 cow
        new     0 of 1 baseline days
      No sign of heat: 1 cow
        lively  3 hours assessed up to 2027-01-07 05:00, 900 steps an hour against her usual 900

      """
    expect run_command(command) == CommandResult { stdout }

    // The same download again is no baseline for itself, and changes nothing.
    saved = read_file_bytes("herd/calm.history")
    expect run_command(command) == CommandResult { stdout }
    expect read_file_bytes("herd/calm.history") == saved

    expect run_command("TZ=EST5 {command}").stdout.contains("2027-01-06 21:00 to 2027-01-07 00:00")
    expect run_command("{command} --rise 500").stdout.starts_with("Likely in heat: 0 cows")
  })
}

test "over four days a cow is new, cleared, worth watching and then not assessed" with scenarios {
  // How many hours she has from 02:00, her pace in each, and what the report says.
  days = [
    (3, 210, "Not yet assessable: 1 cow\n  0412  0 of 1 baseline days"),
    (
      3,
      240,
      "No sign of heat: 1 cow\n  0412  3 hours assessed up to 2027-01-02 05:00, 240 steps an hour against her usual 210",
    ),
    (
      1,
      900,
      "Worth watching: 1 cow\n  0412  raised since 2027-01-03 02:00, 900 steps an hour against her usual 240",
    ),
  ]

  with_tool(() => {
    command = "--history herd --min-days 1 0412.bin"
    for index, (hours, pace, entry) in days {
      write_file("0412.bin", download(january(1 + index, 2), List.filled(hours, pace)))
      expect run_command(command) == CommandResult { stdout: "Likely in heat: 0 cows\n{entry}\n" }
    }

    short = download(january(4, 2), [900], minutes: 11)
    write_file("0412.bin", short + short)
    expect run_command(command) == CommandResult {
      exit_code: 1,
      stdout: """
        Likely in heat: 0 cows
        Not assessed: 1 cow
          0412  too few hours were recorded
                part of her file couldn't be used

        """,
      stderr: "collar: 0412.bin: skipped 661 records with a repeated or earlier time\n",
    }
  })
}

test "a baseline reaches back 10 days and needs 7, unless the options say otherwise"
    with scenarios {
  (options, days) = each(
    ("", "6 of 7"),
    ("--window 9", "5 of 7"),
    ("--window 11 --min-days 8", "7 of 8"),
    ("--window 365 --min-days 365", "9 of 365"),
  )

  with_tool(() => {
    days_before = [1, 2, 3, 4, 9, 10, 11, 14, 365, 366]
    write_history(days_before.map(count => january(7 - count)), 200)
    write_file("a.bin", download(january(7), [180]))
    expect run_command("--history herd a.bin {options}") == CommandResult {
      stdout: "Likely in heat: 0 cows\nNot yet assessable: 1 cow\n  a  {days} baseline days\n",
    }
  })
}

test "heat takes a rise of 100%, unless the options say otherwise" with scenarios {
  (options, usual, is_heat) =
    each(("", 450, true), ("", 451, false), ("--rise 50", 600, true), ("--rise 50", 601, false))

  with_tool(() => {
    write_history([1, 2, 3, 4, 5, 6, 7].map(day => january(day)), usual)
    write_file("a.bin", download(january(8), [900, 900, 900]))
    stdout = run_command("--history herd a.bin {options}").stdout
    expect stdout.ends_with("900 steps an hour against her usual {usual}\n")
    expect stdout.starts_with("Likely in heat: 1 cow") == is_heat
  })
}

test "a cow isn't cleared on her evening, when the rest of her day has no baseline yet"
    with scenarios {
  with_tool(() => {
    command = "--history herd --min-days 1 a.bin"
    write_file("a.bin", download(january(6, 21), [180, 180, 180]))
    expect run_command(command).exit_code == 0

    write_file("a.bin", download(january(7, 18), [900, 900, 900, 180, 180, 180]))
    expect run_command(command) == CommandResult {
      stdout: "Likely in heat: 0 cows\nNot yet assessable: 1 cow\n  a  0 of 1 baseline days\n",
    }
  })
}

test "a day that ends in the hour that it began in is no baseline day for itself" with scenarios {
  minute = each(10, 30)
  with_tool(() => {
    for day in 0..2 {
      write_file("a.bin", recording(january(7 + day, 6, minute), minutes: 24 * 60, steps: 24 * 180))
      expect run_command("--history herd --min-days 2 a.bin") == CommandResult {
        stdout: "Likely in heat: 0 cows\nNot yet assessable: 1 cow\n  a  {day} of 2 baseline days\n",
      }
    }
  })
}

test "an old file's line says when its last assessed hour ended" with scenarios {
  (zone_name, end) = each(("UTC", "2027-01-07 03:00"), ("EST5", "2027-01-06 22:00"))
  with_tool(() => {
    command = "TZ={zone_name} --history herd --min-days 1"
    write_history([january(6)], 180)

    // Its fourth hour has no baseline, and its fifth is too short to count.
    write_file(
      "old/a.bin",
      download(january(7), [180, 180, 180, 180]) + download(january(7, 4), [180], minutes: 5),
    )
    write_file("new/a.bin", download(january(8), [180, 180, 180]))
    for folder in ["old", "new"] {
      expect run_command("{command} {folder}/a.bin").exit_code == 0
    }

    expect run_command("{command} old/a.bin") == CommandResult {
      stdout: """
        Likely in heat: 0 cows
        No sign of heat: 1 cow
          a  3 hours assessed up to {end}, 180 steps an hour against her usual 180

        """,
    }
  })
}
