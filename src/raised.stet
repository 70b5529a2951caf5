// Decides which of a cow's hours are raised, by comparing each with her baseline.
import ./activity { Hour }
import ./baseline { Days, Rate, earlier_rates, rate_at, usual_rate }
import ./history { History }

// At night her usual rate is so low that getting up for a drink would double it.
const least_rise: Rate = 100

pub type Percent = Int where 1 <= it <= 1000

pub data Policy { window: Days, min_days: Days, rise_percent: Percent }

// Her steps an hour, and her baseline's.
pub data Comparison { rate: Rate, usual: Rate }

pub spec fn can_be_assessed(history: History, hour: Hour, policy: Policy) -> Bool {
  rate_at(history, hour) is not none
    and earlier_rates(history, hour, policy.window).size >= policy.min_days
}

// Returns none if too little of the hour was recorded, or if it has too few baseline days.
pub fn compare(history: History, hour: Hour, policy: Policy) -> Comparison? {
  claim (result is not none) == can_be_assessed(history, hour, policy)
  claim if result is some(comparison) {
    comparison.rate == rate_at(history, hour)
      and comparison.usual == usual_rate(earlier_rates(history, hour, policy.window))
  }

  rate = try rate_at(history, hour)
  earlier = earlier_rates(history, hour, policy.window)
  if earlier.size < policy.min_days { return none }
  Comparison { rate, usual: usual_rate(earlier) }
}

spec fn exceeds_baseline(history: History, hour: Hour, policy: Policy) -> Bool {
  rate = rate_at(history, hour) else return false
  earlier = earlier_rates(history, hour, policy.window)
  earlier.size >= policy.min_days
    and rate >= usual_rate(earlier) + 100
    and rate * 100 >= usual_rate(earlier) * (100 + policy.rise_percent)
}

pub fn is_raised(history: History, hour: Int, policy: Policy) -> Bool {
  claim result == (Hour.of(hour) is some(valid) and exceeds_baseline(history, valid, policy))

  valid = Hour.of(hour) else return false
  Comparison { rate, usual } = compare(history, valid, policy) else return false
  rise = rate - usual
  rise >= least_rise and rise * 100 >= usual * policy.rise_percent
}

// Returns the hours from `first` through `last` that are raised.
pub fn raised_hours(history: History, first: Hour, last: Hour, policy: Policy) -> List<Hour> {
  claim every hour: Hour {
    result.has(hour) == (first <= hour <= last and is_raised(history, hour, policy))
  }

  var hours = List<Hour>()
  for hour in first..=last {
    if is_raised(history, hour, policy) { hours.push(hour) }
  }

  hours
}

// The two harms, stated without the median or the margins. A cow that's no busier than on half of
// her baseline days raises no alarm.
pub proof fn an_ordinary_hour_is_not_raised(
  history: History,
  hour: Hour,
  policy: Policy,
  rate: Rate,
) {
  require rate_at(history, hour) == rate

  spec earlier = earlier_rates(history, hour, policy.window)
  claim if 2 * earlier.count(other => other >= rate) >= earlier.size {
    not is_raised(history, hour, policy)
  }
}

// With a rise of up to 100%, a cow that walks at twice her busiest baseline day's pace is noticed.
pub proof fn a_plain_rise_is_raised(history: History, hour: Hour, policy: Policy, rate: Rate) {
  require rate_at(history, hour) == rate, rate >= 200, policy.rise_percent <= 100

  spec earlier = earlier_rates(history, hour, policy.window)
  claim if earlier.size >= policy.min_days and earlier.all(other => rate >= 2 * other) {
    is_raised(history, hour, policy)
  }
}
