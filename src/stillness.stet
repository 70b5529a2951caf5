// Finds the hours in which a collar kept recording, but felt no step for too long to be believed.
import ./activity { Hour, Tally }

spec fn has_no_step(hours: Map<Hour, Tally>, hour: Int) -> Bool {
  Hour.of(hour) is some(valid)
    and hours.get(valid) is some(tally)
    and tally.recorded_ms > 0
    and tally.steps == 0
}

// Whether the hour is one of six in a row that each have recorded time and no step.
pub spec fn is_in_still_stretch(hours: Map<Hour, Tally>, hour: Int) -> Bool {
  any first in hour - 5..=hour {
    every other in first..first + 6 { has_no_step(hours, other) }
  }
}
