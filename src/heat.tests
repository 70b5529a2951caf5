import ./histories { add_hours, day, policy, steady_cow }

test "runs are one heat with up to six hours between them, however many there are" {
  pause = each(1..=8)
  var history = steady_cow(9, 200)
  firsts = [180, 183 + pause, 186 + 2 * pause]
  for first in firsts { add_hours(edit history, [first, first + 1, first + 2], 900) }
  began = if pause <= 6 { 180 } else { firsts[2] }
  expect start_of_heat(history, Run { first: firsts[2], last: firsts[2] + 2 }, policy) == began
  expect start_of_latest_heat(history, policy) == began
}

test "a shorter rise is no heat, and neither starts one nor links two" {
  var history = steady_cow(9, 200)
  add_hours(edit history, [169, 170, 178, 179, 200, 201], 900)
  expect start_of_latest_heat(history, policy) is none

  add_hours(edit history, [173, 174, 175], 900)
  expect start_of_latest_heat(history, policy) == 173

  add_hours(edit history, [183, 184, 185], 900)
  expect start_of_latest_heat(history, policy) == 183
}

test "her latest heat is the latest by the clock, whichever was saved last" {
  var history = History.new("daisy")
  add_hours(edit history, [720, 721, 722], 900)
  add_hours(edit history, [240, 241, 242], 900)
  for number in 0..30 {
    add_hours(edit history, day(number).filter(hour => not history.hours.has(hour)), 200)
  }

  expect start_of_latest_heat(history, policy) == 720
}
