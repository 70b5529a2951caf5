// The specification of `activity.measure`: what a file's counts should be, as slow definitions that
// never run. Each is about the last of the records that it's given, which are all the usable ones
// up to that point.
import ./gravity { low_pass, upward_motion }
import ./records { Record, decoded }
import ./steps { ends_in_step, has_fallen }
import ./vec3 { Vec3 }

// Whether one of the records is in the same UTC hour as this time, and is at that time or later.
pub spec fn has_reached(records: [Record], time: Int) -> Bool {
  any record in records {
    record.time / 3_600_000 == time / 3_600_000 and record.time >= time
  }
}

// Of a file's first `count` records, how many have a reading that's infinite or not a number.
pub spec fn not_finite_count(file: [u8], count: Int) -> Int {
  decreases count

  if count <= 0 { return 0 }
  not_finite_count(file, count - 1)
    + if decoded(file, count - 1).acceleration.is_finite() { 0 } else { 1 }
}

// Of a file's first `count` records, those with finite readings and a time that's new in its hour.
pub spec fn usable(file: [u8], count: Int) -> [Record] {
  decreases count

  if count <= 0 { return [] }
  record = decoded(file, count - 1)
  earlier = usable(file, count - 1)
  is_used = record.acceleration.is_finite() and not has_reached(earlier, record.time)
  if is_used { earlier + [record] } else { earlier }
}

// The time since the record before, or none if this is the first or comes after a break.
pub spec fn interval(records: [Record]) -> Size? {
  if records.size < 2 { return none }
  gap_ms = records[records.size - 1].time - records[records.size - 2].time
  if 0 <= gap_ms <= 1000 { gap_ms } else { none }
}

// After a break, the estimate starts again from the first reading.
pub spec fn gravity_after(records: [Record]) -> Vec3 {
  last = records.last() else return Vec3 { x: 0.0, y: 0.0, z: 0.0 }
  elapsed_ms = interval(records) else return last.acceleration
  low_pass(gravity_after(records[..records.size - 1]), last.acceleration, elapsed_ms)
}

// The motion signal since the last break.
pub spec fn signal(records: [Record]) -> [F64] {
  if interval(records) is none { return [] }
  motion = upward_motion(gravity_after(records), records[records.size - 1].acceleration)
  signal(records[..records.size - 1]) + [motion]
}

// A step goes to the hour of the record that makes it.
pub spec fn steps_in(records: [Record], hour: Int) -> Int {
  claim result >= 0

  last = records.last() else return 0
  is_counted = last.time / 3_600_000 == hour and ends_in_step(signal(records))
  steps_in(records[..records.size - 1], hour) + if is_counted { 1 } else { 0 }
}

// An interval goes to the hour that it ends in.
pub spec fn recorded_in(records: [Record], hour: Int) -> Int {
  claim result >= 0

  last = records.last() else return 0
  elapsed_ms = if last.time / 3_600_000 == hour { interval(records) else 0 } else { 0 }
  recorded_in(records[..records.size - 1], hour) + elapsed_ms
}

// Whether the motion is below the low threshold at the last record.
spec fn ends_low(records: [Record]) -> Bool {
  signal(records).last() is some(motion) and motion < 0.05
}

// Whether the motion is above the high threshold at the last record.
spec fn ends_high(records: [Record]) -> Bool {
  signal(records).last() is some(motion) and motion > 0.15
}

// The harm that hysteresis prevents, stated of the counts. From any record on, motion that never
// falls below the low threshold adds one step at most, however often it crosses the high one.
pub proof fn noise_near_high_adds_one_step_at_most(records: [Record], from: Size, hour: Int) {
  require from <= records.size
  require every count in from + 1..=records.size { not ends_low(records[..count]) }

  spec added = steps_in(records, hour) - steps_in(records[..from], hour)
  claim added <= 1
  claim added == 0 or not has_fallen(signal(records))

  if from < records.size {
    noise_near_high_adds_one_step_at_most(records[..records.size - 1], from, hour)
  }
}

// Motion that never rises above the high threshold adds none, however often it crosses the low one.
pub proof fn noise_near_low_adds_no_step(records: [Record], from: Size, hour: Int) {
  require from <= records.size
  require every count in from + 1..=records.size { not ends_high(records[..count]) }

  claim steps_in(records, hour) == steps_in(records[..from], hour)

  if from < records.size {
    noise_near_low_adds_no_step(records[..records.size - 1], from, hour)
  }
}

// The opposite harm is a step that's missed. A swing across both thresholds always counts.
pub proof fn a_swing_adds_a_step(records: [Record], next: Record) {
  require ends_low(records), ends_high(records + [next])

  spec hour = next.time / 3_600_000
  claim steps_in(records + [next], hour) == steps_in(records, hour) + 1
}

// Whether the first `count` records of `file` are those of `longer`, but for the one at `at`, which
// it has already given.
pub spec fn adds_a_repeat(longer: [u8], file: [u8], at: Size, count: Int) -> Bool {
  at <= count
    and (every index in 0..at { identical(decoded(longer, index), decoded(file, index)) })
    and (any index in 0..at { identical(decoded(longer, at), decoded(file, index)) })
    and every index in at..count { identical(decoded(longer, index + 1), decoded(file, index)) }
}

pub proof fn a_repeat_is_not_used(longer: [u8], file: [u8], at: Size, count: Int) {
  require adds_a_repeat(longer, file, at, count)
  decreases count

  claim identical(usable(longer, count + 1), usable(file, count))

  if count > at {
    a_repeat_is_not_used(longer, file, at, count - 1)
  } else {
    same_records_are_used(longer, file, at)
    finite_records_are_reached(file, at)
  }
}

proof fn same_records_are_used(a: [u8], b: [u8], count: Size) {
  require every index in 0..count { identical(decoded(a, index), decoded(b, index)) }

  claim identical(usable(a, count), usable(b, count))

  if count > 0 { same_records_are_used(a, b, count - 1) }
}

proof fn finite_records_are_reached(file: [u8], count: Size) {
  claim every index in 0..count {
    if decoded(file, index).acceleration.is_finite() {
      has_reached(usable(file, count), decoded(file, index).time)
    }
  }

  if count > 0 { finite_records_are_reached(file, count - 1) }
}
