import math { tau }
import random
import ./collars { midnight, record, standing, upright }
import ./vec3 { Vec3 }

// A minute's recording from `start`, at four records a second, with up to 60 jolts in it.
fn minute(start: Int, steps: Int) -> List<u8> {
  var file = List<u8>()
  for index in 0..240 {
    is_jolt = index % 4 == 2 and index / 4 < steps
    file.append(record(start + index * 250, upright * if is_jolt { 1.5 } else { 1.0 }))
  }

  file
}

const first_hour = midnight / hour_ms

fn tally_of(file: [u8]) -> Tally {
  measure(file).hours.get(first_hour) else panic("nothing was recorded")
}

fn total_of(file: [u8]) -> Tally {
  tallies = measure(file).hours.values()
  Tally {
    steps: tallies.sum(tally => tally.steps),
    recorded_ms: tallies.sum(tally => tally.recorded_ms),
  }
}

expect measure([])
  == Download { hours: Map(), not_finite_records: 0, repeated_records: 0, damage: none }

expect tally_of(standing(101)) == Tally { steps: 0, recorded_ms: 10_000 }

test "a noisy walk gives one step for each bounce, at any rate and however the collar hangs" {
  interval_ms = each(10, 40, 100)
  up = each(upright, Vec3 { x: -0.6, y: 0.0, z: -0.8 })
  var file = List<u8>(), rng = random.new(1)
  for index in 0..30_000 / interval_ms {
    time = index * interval_ms
    bounce = -0.3 * (tau * F64(time) / 1000.0).sin()
    noise = (rng.float() - 0.5) * 0.08
    file.append(record(midnight + time, up * (1.0 + bounce + noise)))
  }

  expect tally_of(file).steps == 30
}

test "lowering and raising her head is not walking" {
  var file = List<u8>()
  for index in 0..600 {
    angle = 0.6 * (1.0 - (tau * F64(index) / 200.0).cos())
    file.append(record(midnight + index * 100, Vec3 { x: angle.sin(), y: 0.0, z: angle.cos() }))
  }

  expect tally_of(file).steps == 0
}

test "steps go to the hour that they're taken in" {
  hours = measure(minute(midnight - 60_000, 7) + minute(midnight, 9)).hours
  expect hours == Map.of_pairs([
    (first_hour - 1, Tally { steps: 7, recorded_ms: 59_750 }),
    (first_hour, Tally { steps: 9, recorded_ms: 60_000 }),
  ])
}

test "a break isn't recorded time, whichever way the clock jumps" {
  resumed = each(midnight - 600_000, midnight + 1_200_000)
  file = minute(midnight + 600_000, 7) + minute(resumed, 9)
  expect total_of(file) == Tally { steps: 16, recorded_ms: 119_500 }
}

test "a gap of a second is recorded time, and a longer one or a step back isn't" {
  (gap_ms, recorded_ms) = each((0, 100), (1000, 1100), (1001, 100), (-1, 100))
  expect tally_of(standing(2) + record(midnight + 100 + gap_ms, upright)).recorded_ms == recorded_ms
}

// Records of an upright collar, ten a second from `start`, with these readings in g.
fn readings(start: Int, strengths: [F64]) -> List<u8> {
  var file = List<u8>()
  for index, strength in strengths { file.append(record(start + index * 100, upright * strength)) }
  file
}

test "a fall before a break doesn't make a step of a rise after it" {
  (resumed, steps) = each((midnight + 1000, 1), (midnight + 5000, 0), (midnight - 200, 0))
  expect total_of(standing(10) + readings(resumed, [1.0, 1.5])).steps == steps
}

test "gravity is estimated afresh after a break" {
  // Against the old estimate of 1 g, the last reading is no rise.
  (resumed, steps) = each((midnight + 1000, 0), (midnight + 5000, 1), (midnight - 300, 1))
  expect total_of(standing(10) + readings(resumed, [0.5, 0.5, 1.0])).steps == steps
}

test "an hour with no recorded time is left out" {
  stuck = record(midnight, upright) + record(midnight, upright)
  expect measure(stuck).hours.is_empty()
  expect measure(stuck + minute(midnight + hour_ms, 7)).hours.keys() == [first_hour + 1]
}

test "a reading that isn't a number is skipped, and later steps still count" {
  bad = Vec3 { x: 0.0, y: each(F64.nan(), F64.infinity()), z: 1.0 }
  file = minute(midnight, 7) + record(midnight + 59_900, bad) + minute(midnight + 60_000, 9)
  expect measure(file).not_finite_records == 1
  expect tally_of(file) == Tally { steps: 16, recorded_ms: 119_750 }
}

test "a time that its hour has already reached is skipped, and makes no break" {
  time = midnight + each(0, 30_100, 59_750)
  file = minute(midnight, 7) + record(time, upright * 1.5) + minute(midnight + 60_000, 9)
  expect measure(file).repeated_records == 1
  expect tally_of(file) == Tally { steps: 16, recorded_ms: 119_750 }
}

test "each hour goes on from its own latest time" {
  download =
    measure(minute(midnight, 7) + minute(midnight + hour_ms, 5) + minute(midnight + 30_000, 60))
  expect download.repeated_records == 120
  expect download.hours.get(first_hour) == Tally { steps: 37, recorded_ms: 89_500 }
}

test "a reading that isn't a number doesn't use up its time, and is only counted once" {
  bad = record(midnight + 100, upright * F64.nan())
  download = measure(standing(1) + bad + record(midnight + 100, upright) + bad)
  expect download.not_finite_records == 2 and download.repeated_records == 0
  expect download.hours.get(first_hour) == Tally { recorded_ms: 100 }
}

test "a repeat from over 366 days back is an impossible time, and ends the reading" {
  var file = List<u8>()
  for days in [0, 200, 400, 0, 401] { file.append(record(midnight + days * 86_400_000, upright)) }
  expect measure(file).damage == Damage { offset: 42, fault: :impossible_time }
}

test "steps before a record of the wrong length count, and none after it" {
  file = minute(midnight, 7) + [1, 2, 3] + minute(midnight + 60_000, 9)
  expect measure(file).damage?.offset == 240 * 14
  expect tally_of(file).steps == 7
}

test "any readings at any intervals can be measured" (samples: List<(i16, u16, u16, u16)>) {
  var file = List<u8>(), time = midnight
  for (interval_ms, x, y, z) in samples {
    time += interval_ms
    file.put_le64(u64(time))
    for bits in [x, y, z] { file.put_le16(bits) }
  }

  download = measure(file)
  expect download.damage is none
  expect 2 * download.hours.values().sum(tally => tally.steps) <= samples.size
}

// A few seconds on each side of an hour's end, so that times often tie, go back or change hour.
type Tick = Int where -12 <= it <= 12
type Reading = rest | jolt | not_a_number

test "repeating any of a file's records changes no tally" (
  samples: List<(Tick, Reading)>,
  repeats: List<(u8, u8)>,
) {
  var pieces = samples.map(((tick, reading)) => {
    strength = match reading {
      :rest => 1.0
      :jolt => 1.5
      :not_a_number => F64.nan()
    }

    record(midnight + tick * 250, upright * strength)
  })

  if pieces.is_empty() { return }
  hours = measure(pieces.join([])).hours
  for (which, later) in repeats {
    original = Int(which) % pieces.size
    pieces.insert(original + 1 + Int(later) % (pieces.size - original), pieces[original])
    expect measure(pieces.join([])).hours == hours
  }
}
