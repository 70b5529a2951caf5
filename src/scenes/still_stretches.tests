// Collars that keep recording, but feel no step.
import server/scenarios { CommandResult, read_file_bytes, run_command, write_file }
import ../collars { download, january }
import ../main { with_tool }
import ./farm { write_history }

test "six hours without a step are a still stretch, however briefly recorded, and five aren't"
    with scenarios {
  with_tool(() => {
    write_file("0412.bin", download(january(1, 2), [0, 0, 0, 0, 0, 0], minutes: 1))
    write_file("0555.bin", download(january(1, 2), [0, 0, 0, 0, 0, 60], minutes: 1))
    expect run_command("--history herd 0412.bin 0555.bin") == CommandResult {
      exit_code: 1,
      stdout: """
        Likely in heat: 0 cows
        Not assessed: 1 cow
          0412  no steps 2027-01-01 02:00 to 08:00, check her and her collar
        Not yet assessable: 1 cow
          0555  0 of 7 baseline days

        """,
      stderr: "collar: 0412.bin: no steps 2027-01-01 02:00 to 08:00\n",
    }
  })
}

test "a still collar doesn't clear her, and its days are no baseline" with scenarios {
  with_tool(() => {
    command = "--history herd --min-days 1 a.bin"
    write_file("a.bin", download(january(7, 4), [180, 180, 180, 180, 180, 180]))
    expect run_command(command).exit_code == 0

    for day in 8..=13 {
      write_file("a.bin", download(january(day, 4), [0, 0, 0, 0, 0, 0]))
      still = "no steps 2027-01-{day.zero_pad(2)} 04:00 to 10:00"
      expect run_command(command) == CommandResult {
        exit_code: 1,
        stdout: "Likely in heat: 0 cows\nNot assessed: 1 cow\n  a  {still}, check her and her collar\n",
        stderr: "collar: a.bin: {still}\n",
      }
    }

    write_file("a.bin", download(january(14, 4), [180, 180, 180, 180, 180, 180]))
    stdout = run_command(command).stdout
    expect stdout.starts_with("Likely in heat: 0 cows\nNo sign of heat: 1 cow\n")
    expect stdout.ends_with("180 steps an hour against her usual 180\n")
  })
}

test "the hours around a still stretch can flag her, but can't clear her" with scenarios {
  (pace, verdict) = each(
    (180, "Likely in heat: 0 cows\nNot assessed: 1 cow\n  a"),
    (
      900,
      "Likely in heat: 1 cow\n  a  2027-01-07 01:00 to 04:00, 900 steps an hour against her usual 180\n   ",
    ),
  )

  with_tool(() => {
    write_history([january(6)], 180)
    write_file("a.bin", download(january(7), [pace, pace, pace, 0, 0, 0, 0, 0, 0]))
    expect run_command("TZ=CET-1 --history herd --min-days 1 a.bin") == CommandResult {
      exit_code: 1,
      stdout: "{verdict}  no steps 2027-01-07 04:00 to 10:00, check her and her collar\n",
      stderr: "collar: a.bin: no steps 2027-01-07 04:00 to 10:00\n",
    }
  })
}

test "still stretches come after her verdict, earliest first, and before any damage"
    with scenarios {
  evening = download(january(1, 16), [0, 0, 0, 0, 0, 0, 60], minutes: 1)
  night = download(january(1, 23), [0, 0, 0, 0, 0, 0], minutes: 1)
  file = each(evening + night, night + evening) + [1, 2, 3]
  with_tool(() => {
    write_file("0412.bin", file)
    expect run_command("--history herd 0412.bin") == CommandResult {
      exit_code: 1,
      stdout: """
        Likely in heat: 0 cows
        Not yet assessable: 1 cow
          0412  0 of 7 baseline days
                no steps 2027-01-01 16:00 to 22:00, check her and her collar
                no steps 2027-01-01 23:00 to 2027-01-02 05:00, check her and her collar
                part of her file couldn't be used

        """,
      stderr: """
        collar: 0412.bin: reading ended at byte offset 11102: the record's length is 3, not 14
        collar: 0412.bin: no steps 2027-01-01 16:00 to 22:00
        collar: 0412.bin: no steps 2027-01-01 23:00 to 2027-01-02 05:00

        """,
    }
  })
}

test "a still stretch leaves the hours that are saved as they are" with scenarios {
  with_tool(() => {
    // Downloads that split a stretch into shorter ones hide it.
    for hour in [0, 3] {
      write_file("a.bin", download(january(7, hour), [0, 0, 0], minutes: 1))
      expect run_command("--history herd a.bin").exit_code == 0
    }

    saved = read_file_bytes("herd/a.history")
    write_file("a.bin", download(january(7), [0, 0, 0, 0, 0, 0, 0]))
    expect run_command("--history herd a.bin").exit_code == 1
    expect read_file_bytes("herd/a.history") == saved
  })
}

test "a still stretch is reported even if her history can't be updated" with scenarios {
  with_tool(() => {
    write_file("a.bin", download(january(7), [0, 0, 0, 0, 0, 0], minutes: 1))
    write_file("herd/a.history", "junk")
    expect run_command("--history herd a.bin") == CommandResult {
      exit_code: 1,
      stdout: """
        Likely in heat: 0 cows
        Not assessed: 1 cow
          a  her history can't be updated
             no steps 2027-01-07 00:00 to 06:00, check her and her collar

        """,
      stderr: """
        collar: a.bin: no steps 2027-01-07 00:00 to 06:00
        collar: herd/a.history: the history is damaged

        """,
    }
  })
}
