// Makes cows' histories, for the tests of heats and verdicts. Their days count from 1970.
import ./activity { Hour, Tally, hour_ms }
import ./history { History }
import ./raised { Policy }

pub const policy = Policy { window: 10, min_days: 7, rise_percent: 100 }

pub fn day(number: Int) -> List<Hour> { List.filled_by(24, hour => number * 24 + hour) }

// Records the whole of each of these hours, with this many steps in it.
pub fn add_hours(edit history: History, hours: [Hour], steps: Int) {
  history.add(Map.of(hours, hour => (hour, Tally { steps, recorded_ms: hour_ms })))
}

// A cow that keeps the same pace from day 0 through `last_day`.
pub fn steady_cow(last_day: Int, steps: Int) -> History {
  var history = History.new("daisy")
  for number in 0..=last_day { add_hours(edit history, day(number), steps) }
  history
}
