import ./collars { midnight, record, standing, upright }

test "a record is a timestamp and three half floats" {
  file: List<u8> = [0x00, 0xe0, 0x25, 0xed, 0xa2, 0x01, 0, 0, 0x00, 0x38, 0x00, 0xc1, 0x01, 0x00]
  expect survey(file) == (1, none)
  expect record_at(file, 0).time == 0x01a2_ed25_e000
  expect record_at(file, 0).acceleration == Vec3 { x: 0.5, y: -2.5, z: 1.0 / 16_777_216.0 }
}

expect survey([]) == (0, none)

test "a short last record ends the reading at its offset" {
  length = each(1..14)
  (count, damage) = survey(standing(4)[..42 + length])
  expect count == 3
  expect damage == Damage { offset: 42, fault: :wrong_length(length) }
}

test "a record of the wrong length in the middle ends the reading" {
  length = each(1..28)
  if length == record_size { return }
  file = standing(10)
  misfit = file[42..56] + List.filled(14, u8(0x3c))
  (count, damage) = survey(file[..42] + misfit[..length] + file[56..])

  // If the bad record's own timestamp survived, it's the next that gives it away.
  offset = if length < 8 { 42 } else { 56 }
  expect count == offset / 14
  expect damage == Damage { offset, fault: :impossible_time }
}

test "blank flash memory after the records ends the reading" {
  blank = List.filled(28, each(u8(0), u8(0xff)))
  expect survey(standing(2) + blank) == (2, Damage { offset: 28, fault: :impossible_time })
}

test "a pause, or a clock that's set back, doesn't end the reading" {
  jump = each(-3_600_000, 0, 30 * 86_400_000)
  expect survey(standing(1) + record(midnight + jump, upright)) == (2, none)
}

test "a pause can last 366 days, in either direction, and no longer" {
  longest = each(-1, 1) * 366 * 86_400_000
  expect survey(standing(1) + record(midnight + longest, upright)) == (2, none)
  expect survey(standing(1) + record(midnight + longest + longest.sign(), upright))
    == (1, Damage { offset: 14, fault: :impossible_time })
}

test "an impossible time's message also gives the offset of the record before it, if there is one" {
  expect Damage { offset: 56, fault: :impossible_time }.text()
    == "reading ended at byte offset 56: the record's time is impossible, so the one at 42 may have the wrong length"
  expect Damage { offset: 0, fault: :impossible_time }.text()
    == "reading ended at byte offset 0: the record's time is impossible"
}

test "a time after the calendar's end is impossible" {
  expect survey(record(end_of_time_ms - 1, upright)) == (1, none)
  expect survey(record(end_of_time_ms, upright)).0 == 0
}

test "a time before 2020 is impossible, even just after one that isn't" {
  first = record(1_577_836_800_000, upright)
  early = record(each(0, 1_577_836_799_999), upright)
  expect survey(first) == (1, none)
  expect survey(early + first) == (0, Damage { offset: 0, fault: :impossible_time })
  expect survey(first + early + first) == (1, Damage { offset: 14, fault: :impossible_time })
}

test "every record that the survey counts can be decoded" (tail: List<u8>) {
  file = standing(2) + tail
  (count, _) = survey(file)
  expect count >= 2
  for index in 0..count { _ = record_at(file, index) }
}
