// Turns one cow's file into her steps in each hour.
import ./gravity { GravityFilter }
import ./records { Damage, Milliseconds, Record }
import ./steps { StepDetector }

pub const hour_ms = 3_600_000

// Collars log many times a second, so a longer silence than this is a break in the recording.
const longest_interval_ms = 1000

// Hours since 1970 UTC. Unlike local hours, these never skip or repeat.
pub type Hour = Int where 0 <= it < records.end_of_time_ms / hour_ms

// No file can hold this many steps. The bound keeps a damaged history from overflowing a rate.
pub type Steps = Int where 0 <= it <= 1 << 40

pub data Tally { steps: Steps = 0, recorded_ms: Size = 0 }

pub data Download {
  hours: Map<Hour, Tally>,
  skipped_records: Size,  // Those with a reading that's infinite or not a number.
  damage: Damage?,
}

// An unbroken stretch of recording.
type Stretch { last_time: Milliseconds, filter: GravityFilter, detector: StepDetector }

fn Stretch.new(first: Record) -> Stretch {
  Stretch {
    last_time: first.time,
    filter: GravityFilter.new(first.acceleration),
    detector: StepDetector.new(),
  }
}

fn Stretch.is_continued_by(self, record: Record) -> Bool {
  0 <= record.time - @last_time <= longest_interval_ms
}

fn Stretch.advance(edit self, record: Record, edit tally: Tally) {
  require @is_continued_by(record)

  elapsed_ms = record.time - @last_time
  @last_time = record.time
  tally.recorded_ms += elapsed_ms
  if @detector.is_step(@filter.motion(record.acceleration, elapsed_ms)) { tally.steps += 1 }
}

pub fn measure(file: [u8]) -> Download {
  (count, damage) = records.survey(file)
  var hours = Map<Hour, Tally>(), skipped_records = 0
  var current: Stretch? = none
  for index in 0..count {
    record = records.record_at(file, index)
    if not record.acceleration.is_finite() {
      skipped_records += 1  // It would spoil the gravity estimate for good.
    } else if edit current is some(stretch) and stretch.is_continued_by(record) {
      stretch.advance(record, edit hours.get_or_insert(record.time / hour_ms, Tally {}))
    } else {
      current = Stretch.new(record)
    }
  }

  // A blank file or a stuck clock repeats one timestamp, which records no time.
  hours.retain((_, tally) => tally.recorded_ms > 0)
  Download { hours, skipped_records, damage }
}
