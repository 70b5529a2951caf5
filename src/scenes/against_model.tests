// The whole command against ../model.tests, on generated downloads and diaries.
import random
import server/scenarios { CommandResult, read_file_bytes, run_command, write_file }
import ../main { with_tool }
import ../model { Cow, Note, Plan, Rules, Walk }

// Five nights of downloads, which start around midnight and may overlap, be empty or come late.
// Some have about six hours without a step, before or after the rest. Some give an hour twice, and
// some run backward.
test "the command agrees with a plain model of it" (seed: Int) with scenarios {
  var rng = random.new(seed)
  rules = Rules {
    window: 2 + rng.below(2),
    min_days: 1 + rng.below(2),
    rise: 50 + 50 * rng.below(2),
  }

  command = "--history herd --window {rules.window} --min-days {rules.min_days} --rise {rules.rise} b.bin a.bin"
  with_tool(() => {
    var herd: List<Cow> = [Cow { name: "a" }, Cow { name: "b" }]
    for run in 0..10 {
      night = if rng.below(6) == 0 { rng.below(5) } else { run / 2 }
      first = 24 * night + 22 + rng.below(3)
      hours = List.filled_by([0, 1, 3, 4, 5, 5][rng.below(6)], index => first + index)
      for edit cow in herd {
        is_lively = night >= 2 and rng.below(2) == 0
        var walks = hours.map(hour => Walk {
          hour,
          minutes: [19, 20, 20, 20, 20, 20, 21, 21][rng.below(8)],
          steps: rng.below(60) + if is_lively { 90 } else { 0 },
        })

        if rng.below(4) == 0 {
          still_from = if rng.below(2) == 0 { first - 7 } else { first + hours.size }
          for hour in still_from..still_from + 5 + rng.below(3) {
            walks.push(Walk { hour, minutes: [1, 1, 1, 20][rng.below(4)], steps: 0 })
          }
        }

        if rng.below(6) == 0 and rng.choice(walks) is some(again) { walks.push(again) }
        if rng.below(4) == 0 { walks.reverse() }
        write_file("{cow.name}.bin", model.file_of(walks))
        cow.read(walks)
      }

      stderr = herd[1].problems() + herd[0].problems()
      expect run_command(command) == CommandResult {
        exit_code: if stderr.is_empty() { 0 } else { 1 },
        stdout: model.report_on(herd, rules),
        stderr,
      }
    }
  })
}

// A day and a half of short busy runs, with pauses in which she's calm, or is hardly recorded or
// not at all. A few hours have no baseline. It's cut into downloads, which are then read again.
test "the command agrees with the model on heats that have gaps" (seed: Int) with scenarios {
  var rng = random.new(seed)
  rules = Rules { window: 2, min_days: 1, rise: 100 }
  quiet = List.filled_by(24, hour => Walk { hour, minutes: 20, steps: 9 })
  var downloads: List<List<Walk>> = [quiet.filter(_ => rng.below(12) > 0), []], hour = 24
  while hour < 60 {
    busy = [1, 2, 2, 2, 3][rng.below(5)]
    for index in 0..busy + [1, 1, 1, 1, 2, 6, 7, 16][rng.below(8)] {
      minutes = if index < busy { 20 } else { [0, 19, 20, 20][rng.below(4)] }
      steps = if index < busy or minutes < 20 { 90 + rng.below(60) } else { 9 + rng.below(9) }
      if minutes > 0 {
        downloads[downloads.size - 1].push(Walk { hour, minutes, steps })
      }

      if rng.below(4) == 0 { downloads.push([]) }
      hour += 1
    }
  }

  downloads.retain(walks => not walks.is_empty())
  with_tool(() => {
    var cow = Cow { name: "a" }
    for walks in downloads + downloads[1..] {
      write_file("a.bin", model.file_of(walks))
      cow.read(walks)
      plan = Plan {
        notes: [Note { day: -90, event: "calved", cow: "a" }],
        wait: 50,
        now: walks[walks.size - 1].hour + [1, 1, 8, 24 * 21][rng.below(4)],
      }

      write_file("diary.txt", model.diary_of(plan.notes))
      options = "--window 2 --min-days 1 --diary diary.txt {plan.options()}"
      expect run_command("--history herd {options} a.bin")
        == CommandResult { stdout: model.report_on([cow], rules, plan) }
    }
  })
}

// A diary for cows with these names, whose dates are near those at which the rules turn.
fn random_plan(edit rng: random.Rng, latest_hour: Int, hers: [Str], others: [Str]) -> Plan {
  now = latest_hour
    - 8
    + rng.below(16)
    + if rng.below(2) == 0 { 24 * (17 + rng.below(9)) } else { 0 }
  wait = [0, 20, 50][rng.below(3)]
  notes = List.filled_by(rng.below(7), _ => Note {
    day: now / 24 - [0, 0, 17, 22, 49, 90][rng.below(6)] - rng.below(3),
    event: ["calved", "calved", "served", "served", "served", "in-calf", "empty"][rng.below(7)],
    cow: if rng.below(3) < 2 { hers[rng.below(hers.size)] } else { others[rng.below(others.size)] },
  })

  Plan { notes, wait, now }
}

// One cow has two quiet days, and then runs of busy hours with pauses of about six, in downloads
// that may come out of order. The others never have a file, and may have names much like hers.
test "with a diary the command agrees with the model, and saves what it would without" (seed: Int)
    with scenarios {
  var rng = random.new(seed)
  rules = Rules { window: 10, min_days: 2, rise: 100 }
  var busy = List<Int>(), next = 48 + rng.below(12)
  while next < 80 {
    length = 1 + rng.below(4)
    busy.extend(List.filled_by(length, index => next + index))
    next += length + [1, 5, 6, 7][rng.below(4)]
  }

  spellings: List<(List<Str>, List<Str>)> = [
    (["a"], ["b"]),
    (["A07"], ["A7", "0A07"]),
    (["412", "0412", "00412"], ["4120", "04120", "+412"]),
    (["0", "00", "000"], ["10", "010", "0010"]),
  ]
  (hers, others) = spellings[rng.below(spellings.size)]
  name = hers[rng.below(hers.size)]
  firsts = if rng.below(4) == 0 { [0, 72, 48, 60] } else { [0, 48, 60, 72] }
  with_tool(() => {
    var cow = Cow { name }
    for first in firsts {
      count = if first == 0 { 48 } else { 12 }
      walks = List
        .filled_by(count, index => first + index)
        .map(hour => Walk { hour, minutes: 20, steps: if busy.has(hour) { 90 } else { 9 } })
      write_file("{name}.bin", model.file_of(walks))
      cow.read(walks)
      expect run_command("--history plain --min-days 2 {name}.bin").exit_code == 0

      for _ in 0..3 {
        plan = random_plan(edit rng, first + count, hers, others)
        herd = plan.herd_with(cow)

        var written = plan.notes + plan.notes.first_items(rng.below(3))
        rng.shuffle(edit written)
        write_file("diary.txt", model.diary_of(written))
        expect run_command(
          "--history herd --min-days 2 --diary diary.txt {plan.options()} {name}.bin"
        )
          == CommandResult {
            exit_code: if herd.size > 1 { 1 } else { 0 },
            stdout: model.report_on(herd, rules, plan),
            stderr: herd.map(member => member.problems()).join(""),
          }

        expect read_file_bytes("herd/{name}.history") == read_file_bytes("plain/{name}.history")
      }
    }
  })
}
