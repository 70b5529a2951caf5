// Command lines and diaries that are refused, before anything is saved.
import random
import server/scenarios { CommandResult, run_command, write_file }
import ../collars { download, january, standing }
import ../main { with_tool }
import ./farm { british, expect_refused, flagged_report, run_with_diary, write_two_runs }

test "a command that can't start says why, and saves nothing" with scenarios {
  (command, message) = each(
    ("a.bin", "--history"),
    ("--history herd", "FILE"),
    ("--history herd a.bin old/a.dat", "more than one file is for cow a"),
    ("--history herd a.bin b.bin a.bin", "more than one file is for cow a"),
    ("--history herd --min-days 0 a.bin", "--min-days"),
    ("--history herd --window 5 a.bin", "--min-days is more than --window"),
    ("--history herd --window 6 a.bin", "--min-days is more than --window"),
    ("--history herd --wait 366 a.bin", "--wait"),
    ("--history herd --wait -1 a.bin", "--wait"),
    ("--history a.bin a.bin", "a.bin"),
    ("TZ=Nowhere/Land --history herd a.bin", "Nowhere/Land"),
  )

  with_tool(() => {
    write_file("a.bin", standing(3))
    expect_refused(run_command(command), message)
  })
}

test "two files for one number are refused, with or without a diary" with scenarios {
  options = each("--diary diary.txt --now '2027-01-02 09:00'", "")
  with_tool(() => {
    write_two_runs()
    write_file("412.bin", standing(9))
    write_file("diary.txt", "2026-12-01 in-calf 0412\n2026-12-20 empty 412\n")
    result = run_command("--history herd --min-days 1 {options} 412.bin a/0412.bin")
    expect_refused(result, "more than one file is for cow 0412")
  })
}

test "a bad diary or time is refused, and nothing is saved" with scenarios {
  malformed = "--now has to be a date and a time, such as \"2027-01-08 14:00\""
  (options, message) = each(
    ("--diary lost.txt", "lost.txt: no such file or folder"),
    ("--diary diary.txt --now '2027-01-02 23:59'", "diary.txt: line 3: its date is after today"),
    (
      "--diary diary.txt --now '2027-01-03 00:00'",
      "diary.txt: line 4: expected calved, served, in-calf or empty after the date",
    ),
    ("--now '2027-03-28 01:30'", "--now is a time that the clocks skip"),
    ("--now '2027-02-29 14:00'", malformed),
    ("--now '2027-01-08 24:00'", malformed),
    ("--now '2027-01-08 14:00:00'", malformed),
    ("--now 2027-01-08", malformed),
  )

  with_tool(() => {
    write_file("a.bin", standing(3))
    write_file(
      "diary.txt",
      """
        # Pregnancy checks
        2026-09-01 calved 0412
        2027-01-03 in-calf 0412
        2026-12-01 pregnant 0230
        """,
    )
    result = run_command("TZ={british} --history herd {options} a.bin")
    expect_refused(result, message)
    expect result.stderr == "collar: {message}\n"
  })
}

test "today is the local date on the machine's clock" with scenarios {
  (zone_name, exit_code) = each(("UTC", 0), ("EST5", 2))
  with_tool(() => {
    scenarios.move_clock(Duration.from_ms(january(7, 1) - scenarios.checkpoint().at))
    write_file("a.bin", standing(3))
    write_file("diary.txt", "2027-01-07 served a")
    expect run_command("TZ={zone_name} --history herd --diary diary.txt a.bin").exit_code
      == exit_code
  })
}

test "a remark or a second number in her in-calf line is refused" with scenarios {
  name = each("412 # vet", "412 by vet", "412, 413", "\t412")
  with_tool(() => {
    write_two_runs()
    text = "2026-06-01 calved 412\n2026-12-01 in-calf {name}\n"
    expect_refused(run_with_diary(text, "2027-01-02 09:00", "a/0412.bin"), "diary.txt: line 2: ")
  })
}

test "a line that's hidden behind a comment's carriage return is refused" with scenarios {
  with_tool(() => {
    write_two_runs()
    start = "# Checks,\tpen #2\r\n2026-12-12 served Old Bess\t\r\n2026-12-12 served 2nd Daisy\r\n"
    text = "{start}# vet\r2026-12-01 in-calf 412\r\n2026-12-01 in-calf Bess # vet\r\n"
    expect_refused(run_with_diary(text, "2027-01-02 09:00", "a/0412.bin"), "diary.txt: line 4: ")
  })
}

test "a second diary is refused" with scenarios {
  with_tool(() => {
    write_two_runs()
    write_file("vet.txt", "2026-12-01 in-calf 412\n")
    write_file("diary.txt", "2026-06-01 calved 412\n")
    options = "--min-days 1 --diary vet.txt --diary diary.txt --now '2027-01-02 09:00'"
    expect_refused(run_command("--history herd {options} a/0412.bin"), "--diary")
  })
}

test "wherever diaries are named, her line is read or the command is refused" (seed: Int)
    with scenarios {
  var rng = random.new(seed)
  count = 1 + rng.below(3)

  // Any other option may be repeated.
  var words: List<Text> = [
    "--history herd",
    "--min-days 1",
    "--min-days=1",
    "--now '2027-01-02 09:00'",
    "0412.bin",
    "--diary{[" ", "="][rng.below(2)]}vet.txt",
  ]
  for _ in 1..count {
    words.push("--diary{[" ", "="][rng.below(2)]}{["farm", "vet", "blank"][rng.below(3)]}.txt")
  }

  rng.shuffle(edit words)
  with_tool(() => {
    baseline = download(january(1, 2), [210, 210, 210])
    write_file("0412.bin", baseline + download(january(2, 2), [900, 900, 900]))
    write_file("vet.txt", "2026-12-01 in-calf 412\n")
    write_file("farm.txt", "2026-06-01 calved 412\n")
    write_file("blank.txt", "")
    result = run_command(words.join(" "))
    if count == 1 {
      advice = "don't inseminate: in calf, have her checked"
      expect result == CommandResult { stdout: flagged_report("2027-01-02 02:00 to 05:00", advice) }
    } else {
      expect_refused(result, "--diary")
    }
  })
}

test "a file that's named like the option isn't a second diary" with scenarios {
  with_tool(() => {
    write_file("--diary", standing(3))
    expect run_with_diary("", "2027-01-07 09:00", "-- --diary").exit_code == 0
  })
}
