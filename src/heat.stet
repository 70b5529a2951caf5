// Groups a cow's runs into heats, and finds when each began.
import ./activity { Hour }
import ./history { History }
import ./raised { Policy }
import ./runs { Run, is_in_a_run, is_run, latest_run, run_around }

// Runs with no more hours than this between them are one heat.
const longest_pause_hours = 6

// The time to inseminate, in hours after a heat began. She stays flagged until it's over.
pub const insemination_start_hours = 6
pub const insemination_end_hours = 18

// Whether one of the seven hours before this one is in a run, so that at most six lie between.
spec fn follows_a_run(history: History, hour: Hour, policy: Policy) -> Bool {
  any earlier in max(0, hour - 7)..hour { is_in_a_run(history, earlier, policy) }
}

pub spec fn begins_a_heat(history: History, hour: Hour, policy: Policy) -> Bool {
  is_in_a_run(history, hour, policy) and not follows_a_run(history, hour, policy)
}

// Whether `began` begins a heat, and no long pause lies between it and `hour`.
pub spec fn is_start_of_heat(history: History, began: Hour, hour: Hour, policy: Policy) -> Bool {
  began <= hour
    and begins_a_heat(history, began, policy)
    and every later in began + 1..=hour { follows_a_run(history, later, policy) }
}

// Each of a run's hours but the first follows a run, and so do the seven after it.
proof fn what_follows_a_run(history: History, run: Run, hour: Hour, policy: Policy) {
  require is_run(history, run, policy), hour <= run.last + 7

  claim is_in_a_run(history, run.first, policy)
  claim every later in run.first + 1..=hour { follows_a_run(history, later, policy) } by {
    prove is_in_a_run(history, min(later - 1, run.last), policy)
  }
}

// Returns a run that this hour follows after a short pause or none, if there is one.
fn run_shortly_before(history: History, hour: Hour, policy: Policy) -> Run? {
  claim (result is not none) == follows_a_run(history, hour, policy)
  claim if result is some(run) {
    is_run(history, run, policy) and run.first < hour <= run.last + 7
  }

  for earlier in max(0, hour - 1 - longest_pause_hours)..hour {
    if run_around(history, earlier, policy) is some(run) { return run }
  }

  none
}

// Returns the first hour of the heat that the run is part of.
pub fn start_of_heat(history: History, run: Run, policy: Policy) -> Hour {
  proved require is_run(history, run, policy)

  claim is_start_of_heat(history, result, run.last, policy)

  // There's no long pause within the run itself.
  proof what_follows_a_run(history, run, run.last, policy)
  var began = run.first
  while run_shortly_before(history, began, policy) is some(earlier) {
    // No long pause has been crossed so far.
    invariant every later in began + 1..=run.last { follows_a_run(history, later, policy) }

    proof what_follows_a_run(history, earlier, began, policy)
    began = earlier.first
  }

  began
}

// Whether `next` is the first run after this one, and at most six hours lie between them.
spec fn is_next_in_heat(history: History, run: Run, next: Run, policy: Policy) -> Bool {
  run.last < next.first <= run.last + 7
    and every hour in run.last + 1..next.first { not is_in_a_run(history, hour, policy) }
}

spec fn ends_a_heat(history: History, run: Run, policy: Policy) -> Bool {
  every hour: Hour {
    if run.last < hour <= run.last + 7 { not is_in_a_run(history, hour, policy) }
  }
}

// Returns the next run of this one's heat, if it has another.
fn run_shortly_after(history: History, run: Run, policy: Policy) -> Run? {
  proved require is_run(history, run, policy)

  claim match result {
    some(next) => is_run(history, next, policy) and is_next_in_heat(history, run, next, policy)
    none => ends_a_heat(history, run, policy)
  }

  for later in run.last + 1..run.last + 2 + longest_pause_hours {
    if run_around(history, try Hour.of(later), policy) is some(next) { return next }
  }

  none
}

// Whether these are all of one heat's runs, in order.
spec fn is_whole_heat(history: History, runs: [Run], policy: Policy) -> Bool {
  runs.size > 0
    and (every run in runs { is_run(history, run, policy) })
    and begins_a_heat(history, runs[0].first, policy)
    and (every index in 1..runs.size {
      is_next_in_heat(history, runs[index - 1], runs[index], policy)
    })
    and ends_a_heat(history, runs[runs.size - 1], policy)
}

fn runs_of_heat(history: History, first: Run, policy: Policy) -> List<Run> {
  proved require is_run(history, first, policy) and begins_a_heat(history, first.first, policy)

  claim is_whole_heat(history, result, policy) and result[0] == first

  var runs: List<Run> = [first]
  while run_shortly_after(history, runs[runs.size - 1], policy) is some(next) { runs.push(next) }

  runs
}

// Whether they're the later of any heats that have this among their first 18 hours.
pub spec fn is_recent_heat(history: History, runs: [Run], hour: Hour, policy: Policy) -> Bool {
  is_whole_heat(history, runs, policy)
    and runs[0].first <= hour < runs[0].first + 18
    and every later in runs[0].first + 1..=hour { not begins_a_heat(history, later, policy) }
}

// Returns the runs of the latest heat that has this among its first 18 hours. Some may come after
// it, if an old download is read again.
pub fn recent_heat(history: History, hour: Hour, policy: Policy) -> List<Run>? {
  claim match result {
    some(runs) => is_recent_heat(history, runs, hour, policy)
    none => every began in max(0, hour - 17)..=hour { not begins_a_heat(history, began, policy) }
  }

  for began in reverse max(0, hour + 1 - insemination_end_hours)..hour + 1 {
    first = run_around(history, began, policy) else continue
    if run_shortly_before(history, began, policy) is none {
      proof what_follows_a_run(history, first, began, policy)
      return runs_of_heat(history, first, policy)
    }
  }

  none
}

// Whether her latest heat began with this hour, or she has had none.
pub spec fn is_latest_heat(history: History, found: Hour?, policy: Policy) -> Bool {
  (if found is some(began) { is_start_of_heat(history, began, began, policy) })
    and every hour: Hour {
      if is_in_a_run(history, hour, policy) {
        found is some(began) and (hour <= began or is_start_of_heat(history, began, hour, policy))
      }
    }
}

// Returns the first hour of the latest heat in her whole history.
pub fn start_of_latest_heat(history: History, policy: Policy) -> Hour? {
  claim is_latest_heat(history, result, policy)

  start_of_heat(history, try latest_run(history, policy), policy)
}
