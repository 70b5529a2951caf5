import ./activity { Tally, hour_ms }
import ./collars { midnight }
import ./runs { Run }

const policy = Policy { window: 10, min_days: 1, rise_percent: 100 }
const today = midnight / hour_ms

// The cow took about 100 steps an hour yesterday, and `steps` or a few more today.
fn entry(cow: Str, verdict: Verdict, steps: Int = 100) -> Entry {
  var history = History.new(cow)
  for hour in 0..24 {
    history.add(Map.of_pairs([
      (today - 24 + hour, Tally { steps: 100 + hour, recorded_ms: hour_ms }),
      (today + hour, Tally { steps: steps + hour, recorded_ms: hour_ms }),
    ]))
  }

  Entry.of_verdict(history, verdict, [], policy, Zone.new_utc())
}

fn first_hours(count: Int) -> List<Hour> { List.filled_by(count, hour => today + hour) }

test "cows in heat come first, with each run and its pace" {
  runs: List<Run> = [
    Run { first: today + 2, last: today + 4 },
    Run { first: today + 21, last: today + 23 },
  ]
  entries = [
    entry("Zoë", :no_sign(first_hours(24))),
    entry("0412", :no_sign(first_hours(9)), steps: 0),
    entry("7", :not_yet_assessable(0)),
    entry("Mo", :too_little_recorded),
    entry("Daisy", :in_heat(runs), steps: 900),
  ]

  expect render(entries) == """
    Likely in heat: 1 cow
      Daisy  2027-01-07 02:00 to 05:00, 903 steps an hour against her usual 103
             2027-01-07 21:00 to 2027-01-08 00:00, 922 steps an hour against her usual 122
    Not assessed: 1 cow
      Mo     too few hours were recorded
    Not yet assessable: 1 cow
      7      0 of 1 baseline days
    No sign of heat: 2 cows
      0412   9 hours assessed up to 2027-01-07 09:00, 4 steps an hour against her usual 104
      Zoë    24 hours assessed up to 2027-01-08 00:00, 111 steps an hour against her usual 111

    """
}

test "hours are shown on the farm's clock" {
  adelaide = zone.parse_posix("ACST-9:30ACDT,M10.1.0,M4.1.0/3") else panic("it's a valid rule")
  expect times_of(today + 12, today + 14, adelaide) == "2027-01-07 22:30 to 2027-01-08 01:30"
}

test "a cow's name can't forge a line of the report" {
  expect render([entry("a\nLikely in heat", :no_sign(first_hours(24)))]).lines().size == 3
}
