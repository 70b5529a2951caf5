// A slow, plain version of the whole command, written from README.md and NOTES.md. It shares no
// code with the program. Its hours are counted from the midnight that starts 2027-01-07.
import ./collars { midnight, record, upright }

// An unbroken recording from the start of an hour.
pub data Walk { hour: Int, minutes: Int, steps: Int }

// The collar's file for these walks, at one record a second.
pub fn file_of(walks: [Walk]) -> List<u8> {
  var file = List<u8>()
  for walk in walks {
    for second in 0..=walk.minutes * 60 {
      is_jolt = second % 3 == 2 and second / 3 < walk.steps
      time = midnight + (walk.hour * 3600 + second) * 1000
      file.append(record(time, upright * if is_jolt { 1.5 } else { 1.0 }))
    }
  }

  file
}

pub data Rules { window: Int, min_days: Int, rise: Int }

// A cow, and every walk of hers that's been saved, in order. The rest is from her latest download:
// the hours to assess, those of each still stretch, and how many records it repeated.
pub data Cow {
  name: Text,
  walks: List<Walk> = [],
  hours: List<Int> = [],
  still: List<List<Int>> = [],
  skipped: Int = 0,
}

// Reads a download that has one walk in each of its hours, though it may give that more than once.
pub fn Cow.read(edit self, given: [Walk]) {
  var walks = List<Walk>()
  @skipped = 0
  for walk in given {
    if walks.has(walk) { @skipped += walk.minutes * 60 + 1 } else { walks.push(walk) }
  }

  stepless = walks.filter(walk => walk.steps == 0).map(walk => walk.hour)
  @still = runs(stepless).filter(run => run.size >= 6)
  kept = walks.filter(walk => not @still.any(run => run.has(walk.hour)))
  @walks.extend(kept)
  @hours = kept.map(walk => walk.hour)
}

fn all_hours() -> List<Int> { List.filled_by(240, hour => hour) }

// Groups hours into runs of those in a row, earliest first.
fn runs(hours: [Int]) -> List<List<Int>> {
  var found = List<List<Int>>()
  for run in all_hours().split_where(hour => not hours.has(hour)) {
    if not run.is_empty() { found.push(copy run) }
  }

  found
}

fn Cow.rate(self, hour: Int) -> Int? {
  walks = @walks.filter(walk => walk.hour == hour)
  longest = try walks.map(walk => walk.minutes).max()
  kept = try walks.last_where(walk => walk.minutes == longest)
  if longest >= 20 { kept.steps * 60 / longest } else { none }
}

fn Cow.baseline(self, hour: Int, rules: Rules) -> List<Int> {
  List.filled_by(rules.window, day => hour - 24 * (day + 1)).filter_map(earlier => @rate(earlier))
}

// Her rate and her usual one, if the hour can be assessed.
fn Cow.paces(self, hour: Int, rules: Rules) -> (Int, Int)? {
  rates = @baseline(hour, rules).sorted()
  if rates.size < rules.min_days { return none }
  (try @rate(hour), rates[rates.size / 2])
}

fn Cow.is_raised(self, hour: Int, rules: Rules) -> Bool {
  (rate, usual) = @paces(hour, rules) else return false
  rate >= usual + 100 and 100 * rate >= (100 + rules.rise) * usual
}

fn Cow.baseline_days(self, rules: Rules) -> Int? {
  counted = @hours.filter(hour => @rate(hour) is not none)
  var groups = counted
    .map(first => counted.filter(hour => first <= hour <= first + 2))
    .filter(group => group.size == 3)
  if groups.is_empty() { groups.push(@hours) }
  groups.filter_map(group => group.map(hour => @baseline(hour, rules).size).max()).min()
}

fn Cow.pace_text(self, hours: [Int], rules: Rules) -> Text {
  paces = hours.filter_map(hour => @paces(hour, rules))
  rate = paces.sum(pace => pace.0) / paces.size
  "{rate} steps an hour against her usual {paces.sum(pace => pace.1) / paces.size}"
}

fn date(hour: Int) -> Text { "2027-01-{(7 + hour / 24).zero_pad(2)}" }
fn clock(hour: Int) -> Text { "{(hour % 24).zero_pad(2)}:00" }

fn times(run: [Int]) -> Text {
  (start, end) = (run[0], run[0] + run.size)
  until = if date(end) == date(start) { clock(end) } else { "{date(end)} {clock(end)}" }
  "{date(start)} {clock(start)} to {until}"
}

// Her section's title, and her verdict's lines in it.
fn Cow.verdict(self, rules: Rules) -> (Text, List<Text>) {
  spells = runs(all_hours().filter(hour => @is_raised(hour, rules)))
    .filter(run => run.size >= 3 and run.any(hour => @hours.has(hour)))
    .map(run => "{times(run)}, {@pace_text(run, rules)}")
  if not spells.is_empty() { return ("Likely in heat", spells) }
  if @baseline_days(rules) is some(days) and days < rules.min_days {
    return ("Not yet assessable", ["{days} of {rules.min_days} baseline days"])
  }

  if @hours.filter(hour => @rate(hour) is not none).max() is some(last)
      and @is_raised(last, rules) {
    rise = runs(all_hours().filter(hour => hour <= last and @is_raised(hour, rules))).last()
      else panic("it has the last hour")
    since = "{date(rise[0])} {clock(rise[0])}"
    return ("Worth watching", ["raised since {since}, {@pace_text(rise, rules)}"])
  }

  if not @still.is_empty() { return ("Not assessed", []) }
  assessed = @hours.filter(hour => @paces(hour, rules) is not none)
  if assessed.size < 3 { return ("Not assessed", ["too few hours were recorded"]) }
  end = assessed.sorted()[assessed.size - 1] + 1
  until = "{date(end)} {clock(end)}"
  (
    "No sign of heat",
    ["{assessed.size} hours assessed up to {until}, {@pace_text(assessed, rules)}"],
  )
}

fn Cow.lines(self, rules: Rules) -> List<Text> {
  var lines = @verdict(rules).1
  for run in @still {
    lines.push("no steps {times(run)}, check her and her collar")
  }

  if @skipped > 0 { lines.push("part of her file couldn't be used") }
  lines
}

// What standard error says of her latest download.
pub fn Cow.problems(self) -> Text {
  var problems = List<Text>()
  if @skipped > 0 {
    problems.push("skipped {@skipped.with_commas()} records with a repeated or earlier time")
  }

  for run in @still { problems.push("no steps {times(run)}") }
  if @hours.is_empty() and @still.is_empty() { problems.push("the file has no recorded time") }
  problems.map(problem => "collar: {@name}.bin: {problem}\n").join("")
}

// The report on the latest downloads, for cows that are in order and have one-letter names.
pub fn report_on(herd: [Cow], rules: Rules) -> Text {
  var report = ""
  for title in [
    "Likely in heat", "Worth watching", "Not assessed", "Not yet assessable", "No sign of heat",
  ] {
    cows = herd.filter(cow => cow.verdict(rules).0 == title)
    if cows.is_empty() and title != "Likely in heat" { continue }
    report.add("{title}: {cows.size} {if cows.size == 1 { "cow" } else { "cows" }}\n")
    for cow in cows {
      for index, line in cow.lines(rules) {
        report.add("  {if index == 0 { cow.name } else { " " }}  {line}\n")
      }
    }
  }

  report
}
