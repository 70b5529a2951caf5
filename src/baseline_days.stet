// Counts a download's baseline days, which decide whether a cow is not yet assessable.
import ./activity { Hour }
import ./baseline { Days, earlier_rates, rate_at }
import ./history { History }
import ./runs { least_run_hours }

// Whether this hour and the next two are in the download and count, so a heat could be in them.
pub spec fn could_hold_a_heat(history: History, hours: [Hour], first: Hour) -> Bool {
  every hour in first..=first + 2 { rate_at(history, hour) is not none and hours.has(hour) }
}

// Whether this hour and the next two all have fewer baseline days than `days`.
pub spec fn all_lack_days(history: History, first: Hour, window: Days, days: Int) -> Bool {
  every hour in first..=first + 2 {
    if Hour.of(hour) is some(valid) { earlier_rates(history, valid, window).size < days }
  }
}

// Whether a heat could be in three of the download's hours that all have fewer days than `days`.
pub spec fn has_blind_spot(history: History, hours: [Hour], window: Days, days: Int) -> Bool {
  any first in hours {
    could_hold_a_heat(history, hours, first) and all_lack_days(history, first, window, days)
  }
}

// Returns the most baseline days among this hour and the next two, if a heat could be in them.
fn days_for_heat_at(history: History, hours: [Hour], first: Hour, window: Days) -> Size? {
  claim (result is not none) == could_hold_a_heat(history, hours, first)
  claim if result is some(days) {
    all_lack_days(history, first, window, days + 1)
      and not all_lack_days(history, first, window, days)
  }

  var most: Size = 0
  for hour in first..first + least_run_hours {
    if rate_at(history, hour) is none or not hours.has(hour) { return none }
    most = max(most, earlier_rates(history, hour, window).size)
  }

  most
}

// Each hour has its own count of baseline days. A download's is the lowest that any three hours in
// a row reach, so a few hours can't speak for the day, and one thin hour doesn't hold it back. If
// no three in a row count, it's the highest of any hour. It's none if there are no hours.
pub fn baseline_days(history: History, hours: [Hour], window: Days) -> Size? {
  claim (result is none) == hours.is_empty()
  claim if result is some(days) {
    any hour in hours { earlier_rates(history, hour, window).size >= days }
  }

  claim if result is some(days) {
    if any first in hours { could_hold_a_heat(history, hours, first) } {
      has_blind_spot(history, hours, window, days + 1)
        and not has_blind_spot(history, hours, window, days)
    } else {
      every hour in hours { earlier_rates(history, hour, window).size <= days }
    }
  }

  hours.filter_map(first => days_for_heat_at(history, hours, first, window)).min()
    else hours.map(hour => earlier_rates(history, hour, window).size).max()
}
