import ./activity { Tally }

// Each entry is an hour, its steps and the minutes that were recorded.
fn history_of(entries: [(Int, Int, Int)]) -> History {
  var history = History.new("daisy")
  history.add(Map.of(entries, ((hour, steps, minutes)) => {
    (hour, Tally { steps, recorded_ms: minutes * 60_000 })
  }))

  history
}

test "a partly recorded hour is scaled up, if it has twenty minutes" {
  history = history_of([(0, 100, 60), (1, 100, 20), (2, 100, 19)])
  expect [0, 1, 2, 3].map(hour => rate_at(history, hour)) == [100, 300, none, none]
}

test "the baseline is the same hour of the earlier days in the window" {
  history = history_of([
    (4, 1, 60),  // Before the window.
    (28, 2, 60),
    (52, 3, 5),  // Too little was recorded.
    (76, 4, 60),
    (77, 5, 60),   // Another hour.
    (100, 6, 60),  // The hour itself.
    (124, 7, 60),  // A later day.
  ])

  expect earlier_rates(history, 100, 3) == [4, 2]
}

expect usual_rate([7]) == 7
expect usual_rate([210, 2000, 190]) == 210
expect usual_rate([400, 100, 300, 200]) == 300
