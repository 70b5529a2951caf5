// Turns one cow's file into her steps in each hour.
import ./gravity { GravityFilter }
import ./measure_spec {
  adds_a_repeat, gravity_after, has_reached, not_finite_count, recorded_in, signal, steps_in,
  usable,
}
import ./records { Damage, Milliseconds, Record }
import ./repeats { UsedTimes }
import ./steps { StepDetector }

pub const hour_ms = 3_600_000

// Collars log many times a second, so a longer silence than this is a break in the recording.
const longest_interval_ms = 1000

// Hours since 1970 UTC. Unlike local hours, these never skip or repeat. They don't begin at 2020,
// as a record's time does, since a saved history may hold earlier ones.
pub type Hour = Int where 0 <= it < records.end_of_time_ms / hour_ms

pub fn start_of(hour: Int) -> Moment { Moment.from_ms(hour * hour_ms) }

// No file can hold this many steps. The bound keeps a damaged history from overflowing a rate.
pub type Steps = Int where 0 <= it <= 1 << 40

pub data Tally { steps: Steps = 0, recorded_ms: Size = 0 }

pub data Download {
  hours: Map<Hour, Tally>,
  not_finite_records: Size,  // Those skipped for a reading that's infinite or not a number.
  repeated_records: Size,    // Those skipped for a time that their hour had already reached.
  damage: Damage?,
}

// An unbroken recording, as far as it has been read.
type Recording { last_time: Milliseconds, filter: GravityFilter, detector: StepDetector }

fn Recording.new(first: Record) -> Recording {
  Recording {
    last_time: first.time,
    filter: GravityFilter.new(first.acceleration),
    detector: StepDetector.new(),
  }
}

fn Recording.is_continued_by(self, record: Record) -> Bool {
  0 <= record.time - @last_time <= longest_interval_ms
}

fn Recording.advance(edit self, record: Record, edit tally: Tally) {
  require @is_continued_by(record)

  elapsed_ms = record.time - @last_time
  @last_time = record.time
  tally.recorded_ms += elapsed_ms
  if @detector.is_step(@filter.motion(record.acceleration, elapsed_ms)) { tally.steps += 1 }
}

// Whether the recording is in the state that these records should leave it in.
spec fn Recording.follows(self, seen: [Record]) -> Bool {
  seen.last() is some(last)
    and @last_time == last.time
    and identical(@filter.gravity, gravity_after(seen))
    and identical(@detector.signal, signal(seen))
}

spec fn is_tally_of(tally: Tally?, seen: [Record], hour: Hour) -> Bool {
  (tally?.steps else 0) == steps_in(seen, hour)
    and (tally?.recorded_ms else 0) == recorded_in(seen, hour)
}

pub fn measure(file: [u8]) -> Download {
  spec readable = records.readable_count(file)
  spec all_usable = usable(file, readable)

  // It gives just the hours that have recorded time, each with the steps that the step rule finds.
  claim every hour: Hour {
    result.hours.has(hour) == (recorded_in(all_usable, hour) > 0)
  }

  claim every hour: Hour {
    if result.hours.get(hour) is some(tally) {
      tally.steps == steps_in(all_usable, hour)
        and tally.recorded_ms == recorded_in(all_usable, hour)
    }
  }

  claim every hour, _ in result.hours { hour * hour_ms >= records.start_of_time_ms }

  // Whatever wasn't used is reported.
  claim result.not_finite_records == not_finite_count(file, readable)
  claim result.not_finite_records + result.repeated_records == readable - all_usable.size
  claim result.damage == records.survey(file).1

  (count, damage) = records.survey(file)
  var hours = Map<Hour, Tally>(), not_finite_records = 0, repeated_records = 0
  var used = UsedTimes.new()
  var current: Recording? = none
  for index in 0..count {
    invariant not_finite_records == not_finite_count(file, index)
    invariant not_finite_records + repeated_records == index - usable(file, index).size
    invariant every time: Milliseconds {
      used.has_reached(time) == has_reached(usable(file, index), time)
    }

    invariant match current {
      some(recording) => recording.follows(usable(file, index))
      none => usable(file, index).size == 0
    }

    invariant every hour: Hour { is_tally_of(hours.get(hour), usable(file, index), hour) }
    invariant every hour, tally in hours {
      tally.recorded_ms > 0 and hour * hour_ms >= records.start_of_time_ms
    }

    record = records.record_at(file, index)
    if not record.acceleration.is_finite() {
      not_finite_records += 1  // It would spoil the gravity estimate for good.
      continue
    }

    if used.has_reached(record.time) {
      repeated_records += 1
      continue
    }

    used.add(record.time)
    if edit current is some(recording) and recording.is_continued_by(record) {
      recording.advance(record, edit hours.get_or_insert(record.time / hour_ms, Tally {}))
    } else {
      current = Recording.new(record)
    }
  }

  Download { hours, not_finite_records, repeated_records, damage }
}

// Giving any record again, anywhere after it, changes no hour's steps or recorded time, so long as
// the file is still read as far.
pub proof fn a_repeat_changes_nothing(longer: [u8], file: [u8], at: Size, hour: Hour) {
  require adds_a_repeat(longer, file, at, records.readable_count(file))
  require records.readable_count(longer) == records.readable_count(file) + 1

  claim if measure(longer) returns repeated and measure(file) returns plain {
    repeated.hours.get(hour) == plain.hours.get(hour)
  }

  measure_spec.a_repeat_is_not_used(longer, file, at, records.readable_count(file))
}
