// The advice on a flagged cow, and which other cows are due.
import server/scenarios { CommandResult, run_command, write_file }
import ../collars { download, january, standing }
import ../main { with_tool }
import ./farm { flagged_report, run_with_diary, write_two_runs }

test "a flagged cow is advised on by a heat that began in an earlier download" with scenarios {
  with_tool(() => {
    write_two_runs()
    autumn = "# Autumn calvers\r\n\r\n  2026-11-13  calved 0412 \r\n2026-03-20 in-calf 0412\r\n2026-02-04 served 0412"
    expect run_with_diary(autumn, "2027-01-02 07:59", "a/0412.bin") == CommandResult {
      stdout: flagged_report("2027-01-02 02:00 to 05:00", "inseminate 2027-01-02 08:00 to 20:00"),
    }

    for (text, now, options, advice) in [
      (
        "2026-09-01 calved 0412\n2027-01-01 served 0412\n",
        "2027-01-02 14:00",
        "",
        "inseminate now, until 2027-01-02 20:00",
      ),
      (
        "2026-09-01 calved 0412\n",
        "2027-01-02 20:00",
        "",
        "too late to inseminate since 2027-01-02 20:00",
      ),
      (
        "2026-12-01 in-calf 0412\n2026-12-01 empty 0412\n2026-06-01 calved 0412\n",
        "2027-01-02 14:00",
        "",
        "don't inseminate: in calf, have her checked",
      ),
      (
        "2026-11-13 calved 0412\n2027-01-02 served 0412\n",
        "2027-01-03 06:00",
        "--wait 51",
        "don't inseminate: calved 2026-11-13",
      ),
      ("2026-11-14 calved 0412\n", "2027-01-03 06:00", "", "don't inseminate: calved 2026-11-14"),
      (
        "2026-11-13 calved 0412\n2027-01-02 served 0412\n",
        "2027-01-03 06:00",
        "",
        "already served 2027-01-02",
      ),
      ("", "2027-01-02 14:00", "", "no advice: she isn't in the diary"),
    ] {
      expect run_with_diary(text, now, "{options} b/0412.bin")
        == CommandResult { stdout: flagged_report("2027-01-02 11:00 to 14:00", advice) }
    }
  })
}

test "advice goes by the farm's dates, and by hours that pass when its clocks change"
    with scenarios {
  (zone_name, text, now, times, advice) = each(
    (
      "EST5",
      "2027-01-01 served 0412",
      "2027-01-02 01:00",
      "2027-01-01 21:00 to 2027-01-02 00:00",
      "already served 2027-01-01",
    ),
    (
      "JST-9",
      "2027-01-01 served 0412",
      "2027-01-02 16:59",
      "2027-01-02 11:00 to 14:00",
      "inseminate 2027-01-02 17:00 to 2027-01-03 05:00",
    ),
    (
      "GMT0BST,J2/12,J300",
      "2027-01-01 served 0412",
      "2027-01-02 20:30",
      "2027-01-02 02:00 to 05:00",
      "inseminate now, until 2027-01-02 21:00",
    ),
  )

  with_tool(() => {
    write_two_runs()
    expect run_with_diary(text, now, "a/0412.bin", zone_name)
      == CommandResult { stdout: flagged_report(times, advice) }
  })
}

test "advice is about her last listed run, and comes last" with scenarios {
  with_tool(() => {
    calm = [2, 12].map(hour => download(january(1, hour), [210, 210, 210]))
    busy = [2, 12].map(hour => download(january(2, hour), [900, 900, 900]))
    write_file("0412.bin", (calm + busy).join([]) + [1])
    expect run_with_diary("2026-09-01 calved 0412", "2027-01-02 15:00", "0412.bin").stdout == """
      Likely in heat: 1 cow
        0412  2027-01-02 02:00 to 05:00, 900 steps an hour against her usual 210
              2027-01-02 12:00 to 15:00, 900 steps an hour against her usual 210
              part of her file couldn't be used
              inseminate 2027-01-02 18:00 to 2027-01-03 06:00

      """
  })
}

test "a due cow only moves if she showed no sign of heat" with scenarios {
  with_tool(() => {
    write_two_runs()
    expect run_with_diary("", "2027-01-02 07:59", "a/0412.bin").exit_code == 0

    for cow in ["0230", "0555", "Old Bess"] { write_file("c/{cow}.bin", standing(9)) }
    text = """
      2026-12-15 served 0412
      2026-12-08 served 0230
      2026-12-12 served 0555
      2027-01-02 in-calf 0555
      2026-12-09 served Old Bess
      2026-11-18 served Old Bess
      """
    rest = "--rise 1000 b/0412.bin c/0230.bin c/0555.bin 'c/Old Bess.bin'"
    stdout = """
      Likely in heat: 0 cows
      Not yet assessable: 3 cows
        0230      0 of 1 baseline days
        0555      0 of 1 baseline days
        Old Bess  0 of 1 baseline days
                  due in heat, 24 days after 2026-12-09
      Due in heat: 1 cow
        0412      3 hours assessed up to 2027-01-02 14:00, 900 steps an hour against her usual 210
                  due in heat, 18 days after 2026-12-15

      """
    expect run_with_diary(text, "2027-01-02 17:00", rest) == CommandResult { stdout }

    for day in [1, 2] {
      write_file("c/7.bin", download(january(day, 11), [210, 210, 210]))
      result = run_with_diary(text, "2027-01-02 17:00", "{rest} c/7.bin")
      expect result.stdout.starts_with("{stdout}No sign of heat: 1 cow\n  7 ") == (day == 2)
    }
  })
}

test "a cow with no file can be due, and a flagged one can't" with scenarios {
  with_tool(() => {
    write_two_runs()
    expect run_with_diary("", "2027-01-02 07:59", "a/0412.bin").exit_code == 0

    text = "2026-09-01 calved 0412\n2026-12-12 served 413\n"
    late =
      flagged_report("2027-01-02 11:00 to 14:00", "too late to inseminate since 2027-01-02 20:00")
    missing = "Not assessed: 1 cow\n  413   no file was given\n"
    expect run_with_diary(text, "2027-01-02 20:00", "b/0412.bin") == CommandResult {
      exit_code: 1,
      stdout: "{late}{missing}        due in heat, 21 days after 2026-12-12\n",
      stderr: "collar: no file was given for cow 413\n",
    }

    expect run_with_diary(text, "2027-01-23 06:00", "b/0412.bin").stdout == late + missing
  })
}

test "a cow whose file can't be read is due by her service, and isn't missing" with scenarios {
  with_tool(() => {
    write_file("0230.bin", standing(9))
    write_file("diary.txt", "2026-12-12 served 412\n")
    options = "--history herd --diary diary.txt --now '2027-01-02 09:00'"
    expect run_command("{options} 0412.bin 0230.bin") == CommandResult {
      exit_code: 1,
      stdout: """
        Likely in heat: 0 cows
        Not assessed: 1 cow
          0412  her file can't be read
                due in heat, 21 days after 2026-12-12
        Not yet assessable: 1 cow
          0230  0 of 7 baseline days

        """,
      stderr: "collar: 0412.bin: no such file or folder\n",
    }
  })
}

test "a saved heat makes her due, but only with a readable file and a usable history"
    with scenarios {
  (file, detail, due) = each(
    (
      "c/0412.bin",
      "Not yet assessable: 1 cow\n  0412  0 of 1 baseline days",
      "21 days after 2027-01-02",
    ),
    (
      "empty/0412.bin",
      "Not assessed: 1 cow\n  0412  too few hours were recorded",
      "21 days after 2027-01-02",
    ),
    (
      "lost/0412.bin",
      "Not assessed: 1 cow\n  0412  her file can't be read",
      "22 days after 2027-01-01",
    ),
    (
      "b/0412.bin",
      "Not assessed: 1 cow\n  0412  her history can't be updated",
      "22 days after 2027-01-01",
    ),
  )

  with_tool(() => {
    write_two_runs()
    write_file("c/0412.bin", standing(9))
    write_file("empty/0412.bin", "")
    expect run_with_diary("", "2027-01-02 07:59", "a/0412.bin").exit_code == 0
    if file == "b/0412.bin" { write_file("herd/0412.history", "junk") }

    result =
      run_with_diary("2026-12-12 served 0412\n2027-01-01 served 0412", "2027-01-23 06:00", file)
    expect result.stdout == "Likely in heat: 0 cows\n{detail}\n        due in heat, {due}\n"
    expect result.exit_code == if file == "c/0412.bin" { 0 } else { 1 }

    // Without a diary, nobody is due.
    expect run_command("--history herd --min-days 1 --now '2027-01-23 06:00' {file}").stdout
      == "Likely in heat: 0 cows\n{detail}\n"
  })
}
