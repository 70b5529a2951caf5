fn one_hour(hour: Hour, steps: Int, minutes: Int) -> Map<Hour, Tally> {
  Map.of_pairs([(hour, Tally { steps, recorded_ms: minutes * 60_000 })])
}

test "an hour that's split between two downloads keeps its longer part, in either order" {
  longer = one_hour(6, 100, 40)
  shorter = one_hour(6, 300, 20)
  var history = History.new("daisy")
  for download in each([longer, shorter], [shorter, longer]) { history.add(download) }
  expect history.hours == longer
}

test "a corrected download of the same length replaces the first" {
  var history = History.new("daisy")
  history.add(one_hour(6, 100, 60))
  history.add(one_hour(6, 70, 60))
  expect history.hours == one_hour(6, 70, 60)
}

test "a saved history is loaded only for its own cow" {
  var history = History.new("daisy")
  history.add(one_hour(6, 100, 60))
  expect load("daisy", history.encode()) == history
  expect load("Daisy", history.encode()) fails :another_cow
}

test "a history that's cut short is refused, and isn't taken for a new one" {
  var history = History.new("daisy")
  history.add(one_hour(6, 100, 60))
  saved = history.encode()
  expect load("daisy", saved[..each(0..saved.size)]) fails :unreadable
}
