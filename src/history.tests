fn one_hour(hour: Hour, steps: Int, minutes: Int) -> Map<Hour, Tally> {
  Map.of_pairs([(hour, Tally { steps, recorded_ms: minutes * 60_000 })])
}

test "an hour that's split between two downloads keeps its longer part, in either order" {
  longer = one_hour(6, 100, 40)
  shorter = one_hour(6, 300, 20)
  var history = History.new("daisy")
  for download in each([longer, shorter], [shorter, longer]) { history.add(download) }
  expect history.hours == longer
}

test "a corrected download of the same length replaces the first" {
  var history = History.new("daisy")
  history.add(one_hour(6, 100, 60))
  history.add(one_hour(6, 70, 60))
  expect history.hours == one_hour(6, 70, 60)
}

test "a saved history is loaded only for its own cow" {
  var history = History.new("daisy")
  history.add(one_hour(6, 100, 60))
  expect load("daisy", history.encode()) == history
  expect load("Daisy", history.encode()) fails :another_cow
}

test "a history that's cut short is refused, and isn't taken for a new one" {
  var history = History.new("daisy")
  history.add(one_hour(6, 100, 60))
  saved = history.encode()
  expect load("daisy", saved[..each(0..saved.size)]) fails :unreadable
}

test "a history with any one bit changed is refused" {
  var history = History.new("daisy")
  history.add(one_hour(6, 100, 60))
  var saved = history.encode()
  saved[each(0..saved.size)] ^= u8(1) << each(0..8)
  expect load("daisy", saved) fails :unreadable
}

test "histories that are already saved still load, with or without a checksum" {
  header: List<u8> = each([], [0x63, 0x6f, 0x77, 0x31, 0xd4, 0x7e, 0xbb, 0x8c])
  body: List<u8> = [
    0x82, 0xcb, 0x05, 0xdd, 0x2b, 0x62, 0x06, 0x82, 0x01, 0x9d, 0xe1, 0xf9, 0x18, 0x3c, 0x19, 0x60,
    0xea, 0x45, 0x64, 0x61, 0x69, 0x73, 0x79,
  ]

  expect load("daisy", header + body).hours == one_hour(6, 60, 1)
}
