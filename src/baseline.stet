// A cow's rolling baseline. Milking and feeding make some hours busy every day, so each hour is
// compared with the same hour of her earlier days.
import ./activity { Hour, hour_ms }
import ./history { History }

// A few minutes say too little about an hour. Of an hour that's split between two downloads, the
// longer part has this much unless the download paused the collar for over 20 minutes of it.
pub const least_recorded_minutes = 20

pub type Days = Int where 1 <= it <= 365

// Steps an hour.
pub type Rate = Int where 0 <= it <= 1 << 42

// Returns none if too little of the hour was recorded.
pub fn rate_at(history: History, hour: Int) -> Rate? {
  claim (result is not none)
    == (Hour.of(hour) is some(valid)
      and history.hours.get(valid) is some(tally)
      and tally.recorded_ms >= 1_200_000)
  claim if result is some(rate) and history.hours.get(hour) is some(tally) {
    rate * tally.recorded_ms <= tally.steps * 3_600_000 < (rate + 1) * tally.recorded_ms
  }

  tally = try history.hours.get(try Hour.of(hour))
  if tally.recorded_ms < least_recorded_minutes * 60_000 { return none }
  tally.steps * hour_ms / tally.recorded_ms
}

spec fn same_hour_before(history: History, hour: Hour, days: Size) -> [Rate] {
  decreases days

  if days == 0 { return [] }
  nearer = same_hour_before(history, hour, days - 1)
  if rate_at(history, hour - 24 * days) is some(rate) { nearer + [rate] } else { nearer }
}

// Returns her rate at this hour on each baseline day, which is a day in the window before it that
// has the hour recorded.
pub fn earlier_rates(history: History, hour: Hour, window: Days) -> List<Rate> {
  claim result == same_hour_before(history, hour, window)

  var rates = List<Rate>()
  for day in 0..window {
    if rate_at(history, hour - 24 * (day + 1)) is some(rate) { rates.push(rate) }
  }

  rates
}

// Nothing from the hour's own day or a later one, or from before the window, reaches its baseline.
pub proof fn only_earlier_days_count(a: History, b: History, hour: Hour, window: Days) {
  require every earlier in max(0, hour - 24 * window)..=hour - 24 {
    a.hours.get(earlier) == b.hours.get(earlier)
  }

  claim earlier_rates(a, hour, window) == earlier_rates(b, hour, window)

  prove every days in 0..=window {
    same_hour_before(a, hour, days) == same_hour_before(b, hour, days)
  }
}

// Returns the median, so that one day's heat or change of pasture doesn't hide the next heat. Of
// two middle rates, it's the higher.
pub fn usual_rate(rates: [Rate]) -> Rate {
  require not rates.is_empty()

  claim rates.has(result)
  claim 2 * rates.count(rate => rate <= result) > rates.size
  claim 2 * rates.count(rate => rate >= result) >= rates.size

  rates.sorted()[rates.size / 2]
}
