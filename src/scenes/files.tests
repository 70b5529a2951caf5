// Files that are damaged, empty or missing, or that repeat their records.
import server/scenarios { CommandResult, read_file_bytes, run_command, write_file }
import ../collars { download, january, midnight, record, standing, upright }
import ../main { with_tool }
import ./farm { saved_history, write_history }

test "a damaged or missing file is reported, and the rest is still assessed" with scenarios {
  with_tool(() => {
    write_file("a.bin", download(january(6, 2), [180, 180, 180]))
    expect run_command("--history herd a.bin").exit_code == 0

    write_file("a.bin", download(january(7, 2), [900, 900, 900]) + [1, 2, 3])
    write_file("c.bin", "")
    write_file("d.bin", standing(3)[..40] + [0x00, 0x7e])
    expect run_command("--history herd --min-days 1 a.bin b.bin c.bin d.bin") == CommandResult {
      exit_code: 1,
      stdout: """
        Likely in heat: 1 cow
          a  2027-01-07 02:00 to 05:00, 900 steps an hour against her usual 180
             part of her file couldn't be used
        Not assessed: 2 cows
          b  her file can't be read
          c  too few hours were recorded
        Not yet assessable: 1 cow
          d  0 of 1 baseline days
             part of her file couldn't be used

        """,
      stderr: """
        collar: a.bin: reading ended at byte offset 50442: the record's length is 3, not 14
        collar: b.bin: no such file or folder
        collar: c.bin: the file has no recorded time
        collar: d.bin: skipped 1 record with a reading that isn't a finite number

        """,
    }
  })
}

test "a wrong length in mid-file keeps the hours before it, and none after it" with scenarios {
  with_tool(() => {
    write_history([january(6)], 180)
    before = download(january(7), [900, 900, 900])
    write_file("a.bin", before + [1, 2, 3] + download(january(7, 3), [900]))
    expect run_command("--history herd --min-days 1 a.bin") == CommandResult {
      exit_code: 1,
      stdout: """
        Likely in heat: 1 cow
          a  2027-01-07 00:00 to 03:00, 900 steps an hour against her usual 180
             part of her file couldn't be used

        """,
      stderr: """
        collar: a.bin: reading ended at byte offset 50442: the record's time is impossible, so the one at 50428 may have the wrong length

        """,
    }

    expect saved_history("a").hours.size == 6
  })
}

test "a reset clock, or a lost first byte, is damage at offset 0" with scenarios {
  with_tool(() => {
    write_file("0230.bin", standing(9))
    write_file("0412.bin", standing(9)[1..])
    write_file("0555.bin", download(256, [900], minutes: 1))
    expect run_command("--history herd --min-days 1 0230.bin 0412.bin 0555.bin") == CommandResult {
      exit_code: 1,
      stdout: """
        Likely in heat: 0 cows
        Not assessed: 2 cows
          0412  too few hours were recorded
                part of her file couldn't be used
          0555  too few hours were recorded
                part of her file couldn't be used
        Not yet assessable: 1 cow
          0230  0 of 1 baseline days

        """,
      stderr: """
        collar: 0412.bin: reading ended at byte offset 0: the record's time is impossible
        collar: 0412.bin: the file has no recorded time
        collar: 0555.bin: reading ended at byte offset 0: the record's time is impossible
        collar: 0555.bin: the file has no recorded time

        """,
    }

    expect saved_history("0555").hours.is_empty()
  })
}

test "one bad record in a new cow's file is reported, and she keeps her verdict" with scenarios {
  sound = standing(9)
  (file, options, days, fault) = each(
    (
      sound[..40] + [0x00, 0x7e] + sound[42..],
      "--min-days 3 --min-days 2",
      2,
      "skipped 1 record with a reading that isn't a finite number",
    ),
    (
      sound[..56] + List.filled(14, u8(0)) + sound[56..],
      "",
      7,
      "reading ended at byte offset 56: the record's time is impossible, so the one at 42 may have the wrong length",
    ),
  )

  with_tool(() => {
    write_file("0230.bin", file)
    expect run_command("--history herd {options} 0230.bin") == CommandResult {
      exit_code: 1,
      stdout: """
        Likely in heat: 0 cows
        Not yet assessable: 1 cow
          0230  0 of {days} baseline days
                part of her file couldn't be used

        """,
      stderr: "collar: 0230.bin: {fault}\n",
    }
  })
}

test "each of a cow's troubles is reported, and the next cow is still assessed" with scenarios {
  with_tool(() => {
    write_file("a.bin", standing(3)[..40] + [0x00, 0x7e, 1, 2, 3])
    write_file("herd/a.history/stray", "")
    write_file("b.bin", standing(3))
    expect run_command("--history herd a.bin b.bin") == CommandResult {
      exit_code: 1,
      stdout: """
        Likely in heat: 0 cows
        Not assessed: 1 cow
          a  her history can't be updated
        Not yet assessable: 1 cow
          b  0 of 7 baseline days

        """,
      stderr: """
        collar: a.bin: reading ended at byte offset 42: the record's length is 3, not 14
        collar: a.bin: skipped 1 record with a reading that isn't a finite number
        collar: herd/a.history: it's a folder

        """,
    }
  })
}

test "a download with no recorded time is a fault, isn't assessed, and adds no hour"
    with scenarios {
  has_baseline = each(false, true)
  (file, fault) = each(
    (List.filled(14_000, u8(0)), "reading ended at byte offset 0: the record's time is impossible"),
    (
      concat(List.filled(1000, record(midnight, upright))),
      "skipped 999 records with a repeated or earlier time",
    ),
    (record(midnight, upright) + record(midnight + 60_000, upright), ""),
    (List<u8>(), ""),
  )

  with_tool(() => {
    command = "--history herd --min-days 1 a.bin"
    write_file("a.bin", if has_baseline { download(january(6), [180]) } else { [] })
    expect run_command(command).exit_code == if has_baseline { 0 } else { 1 }
    saved = read_file_bytes("herd/a.history")

    write_file("a.bin", file)
    note = if fault == "" { "" } else { "     part of her file couldn't be used\n" }
    unused = if fault == "" { "" } else { "collar: a.bin: {fault}\n" }
    expect run_command(command) == CommandResult {
      exit_code: 1,
      stdout: "Likely in heat: 0 cows\nNot assessed: 1 cow\n  a  too few hours were recorded\n{note}",
      stderr: "{unused}collar: a.bin: the file has no recorded time\n",
    }

    expect read_file_bytes("herd/a.history") == saved
  })
}

test "an empty file is named, and the rest of the herd is still assessed" with scenarios {
  with_tool(() => {
    write_file("0412.bin", "")
    write_file("0555.bin", download(january(1, 2), [60], minutes: 1))
    expect run_command("--history herd 0412.bin 0555.bin") == CommandResult {
      exit_code: 1,
      stdout: """
        Likely in heat: 0 cows
        Not assessed: 1 cow
          0412  too few hours were recorded
        Not yet assessable: 1 cow
          0555  0 of 7 baseline days

        """,
      stderr: "collar: 0412.bin: the file has no recorded time\n",
    }
  })
}

test "short hours that a file has twice don't count, and can't flag her" with scenarios {
  with_tool(() => {
    write_history([january(6)], 180)
    once = download(january(7), [900, 900, 900], minutes: 11)
    write_file("a.bin", once + once)
    expect run_command("--history herd --min-days 1 a.bin") == CommandResult {
      exit_code: 1,
      stdout: """
        Likely in heat: 0 cows
        Not assessed: 1 cow
          a  too few hours were recorded
             part of her file couldn't be used

        """,
      stderr: "collar: a.bin: skipped 1,983 records with a repeated or earlier time\n",
    }
  })
}

test "a clock that sticks after two busy hours doesn't make a third" with scenarios {
  var file = download(january(7), [900, 900, 180])
  last_time = january(7, 2, 20)
  for _ in 0..300 {
    file.append(record(last_time, upright * 1.5) + record(last_time, upright))
  }

  with_tool(() => {
    write_history([january(6)], 180)
    write_file("a.bin", file)
    expect run_command("--history herd --min-days 1 a.bin") == CommandResult {
      exit_code: 1,
      stdout: """
        Likely in heat: 0 cows
        No sign of heat: 1 cow
          a  3 hours assessed up to 2027-01-07 03:00, 660 steps an hour against her usual 180
             part of her file couldn't be used

        """,
      stderr: "collar: a.bin: skipped 600 records with a repeated or earlier time\n",
    }
  })
}

test "a new cow's clock that sticks at the end of her file is reported" with scenarios {
  stuck = [1.0, 1.5, 1.0].map(strength => record(midnight + 900, upright * strength))
  with_tool(() => {
    write_file("0412.bin", standing(10) + stuck.join([]))
    expect run_command("--history herd 0412.bin") == CommandResult {
      exit_code: 1,
      stdout: """
        Likely in heat: 0 cows
        Not yet assessable: 1 cow
          0412  0 of 7 baseline days
                part of her file couldn't be used

        """,
      stderr: "collar: 0412.bin: skipped 3 records with a repeated or earlier time\n",
    }
  })
}
