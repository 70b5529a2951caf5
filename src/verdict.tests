import ./activity { Tally, hour_ms }
import ./histories { add_hours, day, policy, steady_cow }

test "a cow is flagged on her seventh baseline day, and not before" {
  today = each(0..=7)
  var history = steady_cow(today, 200)
  add_hours(edit history, day(today)[2..8], 900)
  expect assess(history, day(today), policy)
    == if today < 7 {
      :not_yet_assessable(today)
    } else {
      :in_heat([Run { first: 170, last: 175 }])
    }
}

table Margin    | usual: Int | steps: Int | hours: Int | is_heat: Bool {
  double        | 200        | 400        | 3          | true
  under_double  | 200        | 399        | 3          | false
  too_short     | 200        | 900        | 2          | false
  from_rest     | 0          | 100        | 3          | true
  a_drink       | 10         | 109        | 3          | false
  always_lively | 900        | 900        | 3          | false
}

test "heat takes both margins, for three hours" {
  margin = each(Margin.all)
  var history = steady_cow(7, margin.usual)
  add_hours(edit history, day(7)[..margin.hours], margin.steps)
  expected: Verdict = if margin.is_heat {
    :in_heat([Run { first: 168, last: 170 }])
  } else {
    :no_sign(day(7))
  }

  expect assess(history, day(7), policy) == expected
}

test "a run that crosses into the next download is found whole, and is then old news" {
  var history = steady_cow(9, 200)
  add_hours(edit history, [190, 191, 192], 900)
  expect assess(history, day(8), policy) == :in_heat([Run { first: 190, last: 192 }])
  expect assess(history, day(9), policy) == :no_sign(day(9))
}

test "separate runs come in order, even from unsorted hours" {
  var history = steady_cow(7, 200)
  add_hours(edit history, [170, 171, 172, 175, 176, 177], 900)
  expect assess(history, day(7).reversed(), policy)
    == :in_heat([Run { first: 170, last: 172 }, Run { first: 175, last: 177 }])
}

test "a busy day in her baseline doesn't hide a heat" {
  var history = steady_cow(7, 200)
  add_hours(edit history, day(4), 5000)
  add_hours(edit history, day(7)[..3], 400)
  expect assess(history, day(7), policy) is :in_heat(_)
}

test "after a long absence her baseline has to be built again" {
  var history = steady_cow(9, 200)
  add_hours(edit history, day(16), 900)
  add_hours(edit history, day(2_000_000), 900)
  expect assess(history, day(16), policy) == :not_yet_assessable(4)
  expect assess(history, day(2_000_000), policy) == :not_yet_assessable(0)
}

test "later days are no baseline for an old download" {
  expect assess(steady_cow(20, 200), day(3), policy) == :not_yet_assessable(3)
}

test "a download too short to show a heat doesn't clear her" {
  expect assess(steady_cow(7, 200), day(7)[..each(0..3)], policy) == :too_little_recorded
}

test "one hour with more baseline days only sets her count if no three in a row were recorded" {
  var history = steady_cow(2, 200)
  add_hours(edit history, [day(3)[5], day(4)[5]], 200)
  add_hours(edit history, day(5), 200)
  expect assess(history, day(5), policy) == :not_yet_assessable(3)
  expect assess(history, day(5)[4..6], policy) == :not_yet_assessable(5)
}

test "three hours in a row with too few baseline days keep her from being cleared, and two don't" {
  thin_hours = each(1..=21)
  var history = steady_cow(5, 200)
  add_hours(edit history, day(6)[thin_hours..], 200)
  add_hours(edit history, day(7), 200)
  expect assess(history, day(7), policy)
    == if thin_hours < 3 { :no_sign(day(7)[thin_hours..]) } else { :not_yet_assessable(6) }

  // The hours that do have a baseline can still flag her.
  add_hours(edit history, day(7)[21..], 900)
  expect assess(history, day(7), policy) == :in_heat([Run { first: 189, last: 191 }])
}

test "hours that never count don't keep her from being cleared" {
  var history = History.new("daisy")
  for number in 0..=7 {
    add_hours(edit history, day(number)[6..], 200)
    history.add(Map.of(day(number)[..6], hour => (hour, Tally { recorded_ms: 60_000 })))
  }

  expect assess(history, day(7), policy) == :no_sign(day(7)[6..])
}

test "each day's download adds one baseline day, whatever minute they start at" {
  start = each(1..60)
  var history = History.new("daisy")
  for number in 0..=7 {
    var download = Map.of(day(number), hour => (hour, Tally { recorded_ms: hour_ms }))
    download[number * 24] = Tally { recorded_ms: (60 - start) * 60_000 }
    download[number * 24 + 24] = Tally { recorded_ms: start * 60_000 }
    history.add(download)
    verdict = assess(history, download.keys(), policy)
    expect if number < 7 { verdict == :not_yet_assessable(number) } else { verdict is :no_sign(_) }
  }
}

test "an hour that can't be assessed splits a run, unless two on each side are raised" {
  var history = steady_cow(5, 200)
  is_short = each(true, false)
  add_hours(edit history, day(6).filter(hour => is_short or hour != 146), 200)
  add_hours(edit history, [168], 200)
  add_hours(edit history, [169, 171, 172], 900)
  history.add(Map.of_pairs([
    (170, Tally { steps: 900, recorded_ms: if is_short { 60_000 } else { hour_ms } }),
  ]))
  expect assess(history, day(7)[..5], policy) == :worth_watching(Rise { first: 171, last: 172 })

  add_hours(edit history, [173], 200)
  expect assess(history, day(7)[..6], policy) == :no_sign([168, 169, 171, 172, 173])

  // The run then reaches into a download that has nothing but that hour.
  add_hours(edit history, [168], 900)
  expect assess(history, each(day(7)[..6], [170]), policy)
    == :in_heat([Run { first: 168, last: 172 }])
}

test "the hour that's watched is the latest, even from unsorted hours" {
  var history = steady_cow(7, 200)
  add_hours(edit history, [168, 191], 900)
  expect assess(history, day(7).reversed(), policy)
    == :worth_watching(Rise { first: 191, last: 191 })
  expect assess(history, day(7)[..23].reversed(), policy) is :no_sign(_)
}

test "a cow that's flagged or not yet assessable stays so, though her last hour is raised" {
  var history = steady_cow(5, 200)
  add_hours(edit history, day(6)[3..], 200)
  add_hours(edit history, day(7), 200)
  add_hours(edit history, [191], 900)
  expect assess(history, day(7), policy) == :not_yet_assessable(6)

  add_hours(edit history, [180, 181, 182], 900)
  expect assess(history, day(7), policy) == :in_heat([Run { first: 180, last: 182 }])
}

test "a download that no run reaches is flagged for the later of two recent heats" {
  var history = steady_cow(9, 200)
  add_hours(edit history, [180, 181, 182, 190, 191, 192], 900)
  (last, first) = each((183, 180), (189, 180), (193, 190), (197, 190), (207, 190))
  expect assess(history, [last], policy) == :in_heat([Run { first, last: first + 2 }])
  expect assess(history, [each(179, 208)], policy) == :too_little_recorded
}

test "all of a recent heat's runs are listed, and its hours count from the first" {
  var history = steady_cow(9, 200)
  firsts = [180, 189, 198, 207]
  for first in firsts { add_hours(edit history, [first, first + 1, first + 2], 900) }
  expect assess(history, [each(183, 197)], policy)
    == :in_heat(firsts.map(first => Run { first, last: first + 2 }))
  expect assess(history, [201, 202, 203], policy) == :no_sign([201, 202, 203])

  // A run that reaches into the download is still listed alone.
  expect assess(history, [191, 192], policy) == :in_heat([Run { first: 189, last: 191 }])
}

test "a recent heat goes by the last hour that counts, and outranks a new rise" {
  var history = steady_cow(7, 200)
  add_hours(edit history, [180, 181, 182, 190], 900)
  history.add(Map.of_pairs([(198, Tally { recorded_ms: 60_000 })]))
  expect assess(history, [198, 190], policy) == :in_heat([Run { first: 180, last: 182 }])
}
