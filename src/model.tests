// A slow, plain version of the whole command, written from README.md and NOTES.md. It shares no
// code with the program. Its hours are counted from the midnight that starts 2027-01-07.
import ./collars { midnight, record, upright }

// An unbroken recording from the start of an hour.
pub data Walk { hour: Int, minutes: Int, steps: Int }

// The collar's file for these walks, at one record a second.
pub fn file_of(walks: [Walk]) -> List<u8> {
  var file = List<u8>()
  for walk in walks {
    for second in 0..=walk.minutes * 60 {
      is_jolt = second % 3 == 2 and second / 3 < walk.steps
      time = midnight + (walk.hour * 3600 + second) * 1000
      file.append(record(time, upright * if is_jolt { 1.5 } else { 1.0 }))
    }
  }

  file
}

pub data Rules { window: Int, min_days: Int, rise: Int }

// A cow, and every walk of hers that's been read, in order.
pub data Cow { name: Text, walks: List<Walk> = [] }

fn Cow.rate(self, hour: Int) -> Int? {
  walks = @walks.filter(walk => walk.hour == hour)
  longest = try walks.map(walk => walk.minutes).max()
  kept = try walks.last_where(walk => walk.minutes == longest)
  if longest >= 20 { kept.steps * 60 / longest } else { none }
}

fn Cow.baseline(self, hour: Int, rules: Rules) -> List<Int> {
  List.filled_by(rules.window, day => hour - 24 * (day + 1)).filter_map(earlier => @rate(earlier))
}

// Her rate and her usual one, if the hour can be assessed.
fn Cow.paces(self, hour: Int, rules: Rules) -> (Int, Int)? {
  rates = @baseline(hour, rules).sorted()
  if rates.size < rules.min_days { return none }
  (try @rate(hour), rates[rates.size / 2])
}

fn Cow.is_raised(self, hour: Int, rules: Rules) -> Bool {
  (rate, usual) = @paces(hour, rules) else return false
  rate >= usual + 100 and 100 * rate >= (100 + rules.rise) * usual
}

fn Cow.baseline_days(self, hours: [Int], rules: Rules) -> Int? {
  counted = hours.filter(hour => @rate(hour) is not none)
  var groups = counted
    .map(first => counted.filter(hour => first <= hour <= first + 2))
    .filter(group => group.size == 3)
  if groups.is_empty() { groups.push(hours) }
  groups.filter_map(group => group.map(hour => @baseline(hour, rules).size).max()).min()
}

fn Cow.pace_text(self, hours: [Int], rules: Rules) -> Text {
  paces = hours.filter_map(hour => @paces(hour, rules))
  rate = paces.sum(pace => pace.0) / paces.size
  "{rate} steps an hour against her usual {paces.sum(pace => pace.1) / paces.size}"
}

fn date(hour: Int) -> Text { "2027-01-{(7 + hour / 24).zero_pad(2)}" }
fn clock(hour: Int) -> Text { "{(hour % 24).zero_pad(2)}:00" }

// Her section's title, and her lines in it.
fn Cow.entry(self, hours: [Int], rules: Rules) -> (Text, List<Text>) {
  var spells = List<Text>()
  for run in List.filled_by(240, hour => hour).split_where(hour => not @is_raised(hour, rules)) {
    if run.size < 3 or not run.any(hour => hours.has(hour)) { continue }
    (start, end) = (run[0], run[0] + run.size)
    until = if date(end) == date(start) { clock(end) } else { "{date(end)} {clock(end)}" }
    spells.push("{date(start)} {clock(start)} to {until}, {@pace_text(run, rules)}")
  }

  if not spells.is_empty() { return ("Likely in heat", spells) }
  if @baseline_days(hours, rules) is some(days) and days < rules.min_days {
    return ("Not yet assessable", ["{days} of {rules.min_days} baseline days"])
  }

  assessed = hours.filter(hour => @paces(hour, rules) is not none)
  if assessed.size < 3 { return ("Not assessed", ["too few hours were recorded"]) }
  ("No sign of heat", ["{assessed.size} hours assessed, {@pace_text(assessed, rules)}"])
}

// The report on downloads of these hours, for cows that are in order and have one-letter names.
pub fn report_on(herd: [Cow], hours: [Int], rules: Rules) -> Text {
  var report = ""
  for title in ["Likely in heat", "Not assessed", "Not yet assessable", "No sign of heat"] {
    cows = herd.filter(cow => cow.entry(hours, rules).0 == title)
    if cows.is_empty() and title != "Likely in heat" { continue }
    report.add("{title}: {cows.size} {if cows.size == 1 { "cow" } else { "cows" }}\n")
    for cow in cows {
      for index, line in cow.entry(hours, rules).1 {
        report.add("  {if index == 0 { cow.name } else { " " }}  {line}\n")
      }
    }
  }

  report
}
