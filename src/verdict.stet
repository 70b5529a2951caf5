// Gives the verdict on a cow's download.
import ./activity { Hour }
import ./baseline { earlier_rates, rate_at }
import ./baseline_days { all_lack_days, baseline_days, could_hold_a_heat, has_blind_spot }
import ./heat {
  begins_a_heat, is_latest_heat, is_recent_heat, is_start_of_heat, recent_heat, start_of_heat,
  start_of_latest_heat,
}
import ./history { History }
import ./raised { Policy, can_be_assessed, compare, is_raised }
import ./runs { Run, can_be_in_a_run, is_in_a_run, is_run, runs_reaching }

// It takes this many assessed hours to clear her.
const least_clearing_hours = 3

// The raised hours in a row that a download ends with, which are too few to be a run.
pub data Rise { first: Hour, last: Hour }

pub type Verdict =
  | in_heat(List<Run>)
  | worth_watching(Rise)
  | not_yet_assessable(baseline_days: Size)
  | too_little_recorded
  | no_sign(assessed: List<Hour>)

// Whether each of the verdict's averages has some hour to go by. Those of a run or a rise are over
// its raised hours alone, since an hour in the middle of a run may have no pace or baseline.
pub spec fn Verdict.can_be_shown(self, history: History, policy: Policy) -> Bool {
  match self {
    :in_heat(runs) => every run in runs {
      run.first <= run.last and is_raised(history, run.first, policy)
    }
    :worth_watching(rise) => rise.first <= rise.last and is_raised(history, rise.first, policy)
    :no_sign(hours) => hours.size > 0
      and every hour in hours { can_be_assessed(history, hour, policy) }
    :not_yet_assessable(_) | :too_little_recorded => true
  }
}

// Whether she's only flagged for whole runs, and for at least one.
pub spec fn Verdict.has_real_runs(self, history: History, policy: Policy) -> Bool {
  if self is :in_heat(runs) {
    runs.size > 0 and every run in runs { is_run(history, run, policy) }
  }
}

// Whether this is the latest of the download's hours that count.
spec fn is_last_that_counts(history: History, hours: [Hour], last: Hour) -> Bool {
  hours.has(last)
    and rate_at(history, last) is not none
    and every hour in hours { hour <= last or rate_at(history, hour) is none }
}

fn last_that_counts(history: History, hours: [Hour]) -> Hour? {
  claim every last: Hour {
    (result == last) == is_last_that_counts(history, hours, last)
  }

  hours.filter(hour => rate_at(history, hour) is not none).max()
}

// Whether the rise is all of the raised hours in a row that end with the last hour that counts.
spec fn is_closing_rise(history: History, hours: [Hour], rise: Rise, policy: Policy) -> Bool {
  is_last_that_counts(history, hours, rise.last)
    and rise.first <= rise.last
    and (every hour in rise.first..=rise.last { is_raised(history, hour, policy) })
    and not is_raised(history, rise.first - 1, policy)
}

// Returns the raised hours that the download ends with, which may reach back into an earlier one.
fn closing_rise(history: History, hours: [Hour], policy: Policy) -> Rise? {
  claim if result is some(rise) { is_closing_rise(history, hours, rise, policy) }
  claim every last in hours {
    if is_last_that_counts(history, hours, last) and is_raised(history, last, policy) {
      result is not none
    }
  }

  last = try last_that_counts(history, hours)
  if not is_raised(history, last, policy) { return none }
  var first = last
  while is_raised(history, first - 1, policy) { first -= 1 }
  Rise { first, last }
}

// Judges the hours of a download, which has to be in the history already. The lemmas below say who
// gets each verdict.
pub fn assess(history: History, hours: [Hour], policy: Policy) -> Verdict {
  claim result.has_real_runs(history, policy)
  claim result.can_be_shown(history, policy)

  runs = runs_reaching(history, hours.sorted(), policy)
  if not runs.is_empty() { return :in_heat(runs) }
  if last_that_counts(history, hours) is some(last)
      and recent_heat(history, last, policy) is some(recent) {
    return :in_heat(recent)
  }

  days = baseline_days(history, hours, policy.window) else return :too_little_recorded
  if days < policy.min_days { return :not_yet_assessable(days) }
  if closing_rise(history, hours, policy) is some(rise) { return :worth_watching(rise) }

  assessed = hours.filter(hour => compare(history, hour, policy) is not none)
  if assessed.size < least_clearing_hours { :too_little_recorded } else { :no_sign(assessed) }
}

// The heat that her breeding goes by: her last listed run's if she's flagged, or else her latest.
pub type Heat = flagged(began: Hour) | latest(began: Hour)

pub fn heat_of(history: History, verdict: Verdict, policy: Policy) -> Heat? {
  proved require verdict.has_real_runs(history, policy)

  claim match result {
    some(:flagged(began)) => verdict is :in_heat(runs)
      and is_start_of_heat(history, began, runs[runs.size - 1].last, policy)
    some(:latest(began)) => verdict is not :in_heat(_) and is_latest_heat(history, began, policy)
    none => verdict is not :in_heat(_) and is_latest_heat(history, none, policy)
  }

  :in_heat(runs) = verdict else return :latest(try start_of_latest_heat(history, policy))
  last = runs.last() else panic("she's only flagged for some run")
  :flagged(start_of_heat(history, last, policy))
}

// The rest states the rules for the prover.

pub proof fn who_is_flagged(history: History, hours: [Hour], policy: Policy) {
  // Her runs reach into the download, or if none does, they're those of the recent heat at its last
  // hour that counts.
  claim if assess(history, hours, policy) returns verdict {
    if verdict is :in_heat(runs) {
      if any hour in hours { is_in_a_run(history, hour, policy) } {
        every run in runs {
          any hour in hours { run.first <= hour <= run.last }
        }
      } else {
        last_that_counts(history, hours) is some(last)
          and is_recent_heat(history, runs, last, policy)
      }
    }
  }

  // Each begins with an hour that has enough baseline days.
  claim if assess(history, hours, policy) returns verdict {
    if verdict is :in_heat(runs) {
      every run in runs {
        earlier_rates(history, run.first, policy.window).size >= policy.min_days
      }
    }
  }

  // No run that reaches into the download is missed.
  claim if assess(history, hours, policy) returns verdict {
    every hour in hours {
      if is_in_a_run(history, hour, policy) {
        verdict is :in_heat(runs) and any run in runs { run.first <= hour <= run.last }
      }
    }
  }

  // While there may still be time to inseminate her, she's flagged.
  claim if assess(history, hours, policy) returns verdict {
    every last in hours {
      if is_last_that_counts(history, hours, last) {
        every began in max(0, last - 17)..=last {
          if begins_a_heat(history, began, policy) { verdict is :in_heat(_) }
        }
      }
    }
  }
}

pub proof fn who_is_not_yet_assessable(history: History, hours: [Hour], policy: Policy) {
  // With too few baseline days in every hour she's not yet assessable, whatever she did, unless
  // she's flagged on other hours that have enough.
  spec has_no_baseline = not hours.is_empty() and every hour in hours {
    earlier_rates(history, hour, policy.window).size < policy.min_days
  }

  claim if assess(history, hours, policy) returns verdict {
    if has_no_baseline { verdict is :not_yet_assessable(_) | :in_heat(_) }
  }

  // She's only told so for that, or for a blind spot, and she's given the download's count.
  claim if assess(history, hours, policy) returns verdict {
    if verdict is :not_yet_assessable(days) {
      (has_no_baseline or has_blind_spot(history, hours, policy.window, policy.min_days))
        and days == baseline_days(history, hours, policy.window)
        and days < policy.min_days
    }
  }

  // Where a whole heat could have gone unseen for want of a baseline, she's never cleared, it isn't
  // blamed on the recording, and she isn't told that she has more days than those hours do.
  claim if assess(history, hours, policy) returns verdict {
    every first in hours {
      if could_hold_a_heat(history, hours, first) {
        match verdict {
          :in_heat(_) => true
          :not_yet_assessable(days) => not all_lack_days(history, first, policy.window, days)
          :worth_watching(_) | :no_sign(_) | :too_little_recorded =>
            not all_lack_days(history, first, policy.window, policy.min_days)
        }
      }
    }
  }
}

pub proof fn who_is_worth_watching(history: History, hours: [Hour], policy: Policy) {
  // A cow that was busy when the download ended is never cleared, or passed over for few hours.
  claim if assess(history, hours, policy) returns verdict {
    every last in hours {
      if is_last_that_counts(history, hours, last) and is_raised(history, last, policy) {
        verdict is not :no_sign(_) | :too_little_recorded
      }
    }
  }

  // She's only worth watching for that, and is given the whole rise up to then.
  claim if assess(history, hours, policy) returns verdict {
    if verdict is :worth_watching(rise) { is_closing_rise(history, hours, rise, policy) }
  }
}

pub proof fn who_is_cleared(history: History, hours: [Hour], policy: Policy) {
  // She's only cleared on three or more hours, and only passed over for want of them.
  spec assessable = hours.filter(hour => can_be_assessed(history, hour, policy))
  claim if assess(history, hours, policy) returns verdict {
    if verdict is :no_sign(cleared) { cleared == assessable and cleared.size >= 3 }
  }

  claim if assess(history, hours, policy) returns verdict {
    if verdict is :too_little_recorded { assessable.size < 3 }
  }
}

// One hour never hides a heat or splits it, whatever is wrong with that hour.
pub proof fn one_hour_never_hides_a_heat(
  history: History,
  hours: [Hour],
  policy: Policy,
  middle: Hour,
  hour: Hour,
) {
  require hours.has(hour), middle - 2 <= hour <= middle + 2
  require is_raised(history, middle - 2, policy), is_raised(history, middle - 1, policy)
  require is_raised(history, middle + 1, policy), is_raised(history, middle + 2, policy)

  claim if assess(history, hours, policy) returns verdict {
    verdict is :in_heat(runs)
      and any run in runs { run.first <= middle - 2 and middle + 2 <= run.last }
  }

  prove every other in middle - 2..=middle + 2 { can_be_in_a_run(history, other, policy) }
  prove is_in_a_run(history, hour, policy)
}
