// 2027-01-07.
const today: Day = 20_825

test "a line has a date, an event and the rest as a name" {
  text = "2027-01-07 calved 0412\n2027-01-06   served  Old  Bess\n2027-01-05 in-calf 2nd Daisy\n1970-01-01 empty Zoë"
  expect parse(text, today) == [
    Line { day: today, event: :calved, cow: "0412" },
    Line { day: today - 1, event: :served, cow: "Old  Bess" },
    Line { day: today - 2, event: :in_calf, cow: "2nd Daisy" },
    Line { day: 0, event: :empty, cow: "Zoë" },
  ]
}

test "blank lines, comments and white space at either end are ignored" {
  file = concat([
    "\u{feff}# Autumn calvers\r\n\r\n \t\n  # 2027-13-01 Zo",
    [0xeb],
    "\n\t 2027-01-07 in-calf 0412\u{a0} \r\n",
  ])

  expect parse(file, today) == [Line { day: today, event: :in_calf, cow: "0412" }]
  expect parse("", today).is_empty()
}

test "a comment that holds a form feed or a line separator stays one comment" {
  mark = each("\u{c}", "\u{2028}")
  expect parse("# Services{mark}2026-12-12 served 0230\n", today).is_empty()
}

test "the first bad line is named, counting blank lines and comments" {
  (line, fault) = each(
    ("# vet\r2026-12-01 in-calf 412", Fault.bare_return),
    ("served 0412", Fault.bad_date),
    ("2026-02-29 served 0412", Fault.bad_date),
    ("2026-2-3 served 0412", Fault.bad_date),
    ("2026-12-18\tserved\t0412", Fault.bad_date),
    ("2026-12-18", Fault.bad_event),
    ("2026-12-18 Served 0412", Fault.bad_event),
    ("2026-12-18 in_calf 0412", Fault.bad_event),
    ("2026-12-18 served0412", Fault.bad_event),
    ("2026-12-18 served  ", Fault.no_cow),
    ("2026-12-18 served #7", Fault.bad_name),
    ("2026-12-18 served 412 by vet", Fault.after_number),
    ("2027-01-08 served 0412", Fault.after_today),
  )

  _ = parse("# Diary\n\n{line}\nnonsense\n", today) catch e {
    expect e == BadLine { number: 3, fault }
    return
  }

  panic("the diary was accepted")
}

expect parse(concat(["2026-12-18 served Zo", [0xeb]]), today) fails BadLine {
  number: 1,
  fault: :not_utf8,
}

test "any bytes are either read or refused" (file: List<u8>) {
  lines = parse(file, today) catch _ { return }
  expect lines.all(line => line.day <= today and not line.cow.is_empty())
}

// Unicode's white space, but for the line feed.
const blanks = " \t\u{b}\u{c}\r\u{85}\u{a0}\u{1680}\u{2000}\u{2001}\u{2002}\u{2003}\u{2004}\u{2005}\u{2006}\u{2007}\u{2008}\u{2009}\u{200a}\u{2028}\u{2029}\u{202f}\u{205f}\u{3000}"

type Digits = Int where 1 <= it <= 30

test "a number with anything set off from it is refused, and is never another cow" (
  number: u32,
  width: Digits,
  remark: Text,
) {
  mark = each("{blanks}#,".char_list())
  tag = "{Int(number).zero_pad(width)}"
  followed = "{tag}{mark}{remark.replace("\n", "")}."
  expect parse("2026-12-01 in-calf {followed}", today) fails BadLine { number: 1, .. }

  // Only a plain space may come before it, and any white space after it.
  if mark != ' ' {
    expect parse("2026-12-01 in-calf {mark}{tag}", today) fails BadLine { number: 1, .. }
  }

  if blanks.char_list().has(mark) {
    expect parse("2026-12-01 in-calf  {tag}{mark}", today).map(line => line.cow) == [tag]
  }
}

test "words are a name only if plain spaces are between them" (first: u8, more: List<u8>) {
  words = ["Old", "2nd", "Zoë", "A7", "+555", "12.1", "٧", "412", "0"]
  start = words[Int(first) % 7]
  name = start + more.map(index => " {words[Int(index) % 9]}").join("")
  expect parse("2026-12-01 in-calf {name}", today).map(line => line.cow) == [name]

  mark = each("{blanks[1..]}#,".char_list())
  expect parse("2026-12-01 in-calf {name}{mark}vet", today) fails BadLine { number: 1, .. }
}

fn refused_line(file: [u8]) -> Int? {
  _ = parse(file, today) catch e { return e.number }
  none
}

table Written | text: Str {
  blank       | " "
  comment     | "# vet"
  in_calf     | "2026-12-01 in-calf 412"
}

table Ending | text: Str {
  lf         | "\n"
  cr_lf      | "\r\n"
  cr         | "\r"
  cr_cr_lf   | "\r\r\n"
  lf_cr      | "\n\r"
}

test "however lines end, every event is read or the diary is refused" (
  lines: List<(Written, Ending)>,
) {
  var file = "", number = 1, is_line_used = false
  for (written, ending) in lines {
    file.add("{written.text}{ending.text}")
    if written != :blank {
      if is_line_used {
        expect refused_line(file) == number
        return
      }

      is_line_used = true
    }

    if ending != :cr {
      number += 1
      is_line_used = false
    }
  }

  expect parse(file, today).size == lines.count(((written, _)) => written == :in_calf)
}

test "each cow has the latest date of each of her own events, whatever the order" {
  lines = parse(
    """
      2026-12-18 served 4120
      2027-01-07 served 0412
      2026-12-18 served 0412
      2027-01-01 calved 0412
      """,
    today,
  )
  diary = Diary.of(each(lines, lines.reversed(), lines + lines))
  expect diary.cows() == ["0412", "4120"]
  expect diary.latest("0412") == Latest { calved: today - 6, served: today }
  expect diary.latest("4120") == Latest { served: today - 20 }
  expect diary.latest("12") is none
}

test "a numbered cow's lines count together, under one name, whatever the order" {
  lines = parse(
    """
      2026-12-18 served 412
      2027-01-01 calved 00412
      2027-01-07 served 0412
      2027-01-02 empty 412
      2027-01-03 empty 1
      """,
    today,
  )
  diary = Diary.of(each(lines, lines.reversed(), lines + lines))
  expect diary.cows() == ["00412", "1"]
  expect diary.latest(each("412", "0412", "000412"))
    == Latest { calved: today - 6, served: today, empty: today - 5 }
}
