// Finds runs of raised hours, which are what flag a cow.
import ./activity { Hour }
import ./history { History }
import ./raised { Policy, is_raised }

// A shorter burst is more likely to be a walk to a new field, or a late milking.
pub const least_run_hours = 3

// Three or more hours in a row that are each raised, or lie between two raised hours on each side.
pub data Run { first: Hour, last: Hour }

// An hour can be in a run if it's raised, or if the two hours on each side of it are. She may have
// rested in the middle of a heat, or her collar may have been paused.
pub fn can_be_in_a_run(history: History, hour: Int, policy: Policy) -> Bool {
  claim result
    == (is_raised(history, hour, policy)
      or (Hour.of(hour) is not none and every other in hour - 2..=hour + 2 {
        other == hour or is_raised(history, other, policy)
      }))

  valid = Hour.of(hour) else return false
  is_raised(history, valid, policy)
    or [-1, 1, -2, 2].all(step => is_raised(history, valid + step, policy))
}

pub spec fn is_run(history: History, run: Run, policy: Policy) -> Bool {
  run.last - run.first >= 2
    and is_raised(history, run.first, policy)
    and is_raised(history, run.last, policy)
    and (every hour in run.first..=run.last { can_be_in_a_run(history, hour, policy) })
    and not can_be_in_a_run(history, run.first - 1, policy)
    and not can_be_in_a_run(history, run.last + 1, policy)
}

pub spec fn is_in_a_run(history: History, hour: Hour, policy: Policy) -> Bool {
  opaque

  any first in hour - 2..=hour {
    can_be_in_a_run(history, first, policy)
      and can_be_in_a_run(history, first + 1, policy)
      and can_be_in_a_run(history, first + 2, policy)
  }
}

// Returns the whole run that this hour is in, if any. It may reach into her other downloads.
pub fn run_around(history: History, hour: Hour, policy: Policy) -> Run? {
  claim if result is some(run) {
    run.first <= hour <= run.last and is_run(history, run, policy)
  }

  claim if result is some(run) {
    every other in run.first..=run.last { is_in_a_run(history, other, policy) }
  }

  claim (result is not none) == is_in_a_run(history, hour, policy)

  if not can_be_in_a_run(history, hour, policy) { return none }
  var first = hour, last = hour
  while can_be_in_a_run(history, first - 1, policy) { first -= 1 }
  while can_be_in_a_run(history, last + 1, policy) { last += 1 }
  if last - first + 1 < least_run_hours { return none }
  Run { first, last }
}

// Returns the runs that these hours, which are in order, are in. Each is only followed once.
pub fn runs_reaching(history: History, hours: [Hour], policy: Policy) -> List<Run> {
  claim every run in result {
    is_run(history, run, policy) and any hour in hours {
      run.first <= hour <= run.last and is_in_a_run(history, hour, policy)
    }
  }

  claim every hour in hours {
    if is_in_a_run(history, hour, policy) {
      any run in result { run.first <= hour <= run.last }
    }
  }

  var runs = List<Run>()
  for hour in hours {
    if runs.last() is some(last) and last.first <= hour <= last.last { continue }
    if run_around(history, hour, policy) is some(run) { runs.push(run) }
  }

  runs
}

pub fn latest_run(history: History, policy: Policy) -> Run? {
  claim if result is some(run) { is_run(history, run, policy) }
  claim every hour: Hour {
    if is_in_a_run(history, hour, policy) { result is some(run) and hour <= run.last }
  }

  hours = history.hours.keys().sorted()
  prove every hour: Hour {
    if is_in_a_run(history, hour, policy) {
      run_around(history, hour, policy) is some(run)
        and hours.has(run.last)
        and is_in_a_run(history, run.last, policy)
    }
  }

  for index, hour in reverse hours {
    invariant every later in hours[index..] {
      not (is_raised(history, later, policy) and is_in_a_run(history, later, policy))
    }

    // A run ends with a raised hour, so her many calm ones needn't have their neighbors tested.
    if not is_raised(history, hour, policy) { continue }
    if run_around(history, hour, policy) is some(run) { return run }
  }

  none
}
