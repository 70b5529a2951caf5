// A slow, plain version of the whole command, written from README.md and NOTES.md. It shares no
// code with the program. Its hours are counted from the midnight that starts 2027-01-07.
import time
import ./collars { midnight, recording }

// An unbroken recording from the start of an hour.
pub data Walk { hour: Int, minutes: Int, steps: Int }

// The collar's file for these walks.
pub fn file_of(walks: [Walk]) -> List<u8> {
  walks.map(walk => recording(midnight + walk.hour * 3_600_000, walk.minutes, walk.steps)).join([])
}

pub data Rules { window: Int, min_days: Int, rise: Int }

// A cow, and every walk of hers that's been saved, in order. The rest is from her latest download:
// the hours to assess, those of each still stretch, and how many records it repeated.
pub data Cow {
  name: Text,
  walks: List<Walk> = [],
  hours: List<Int> = [],
  still: List<List<Int>> = [],
  skipped: Int = 0,
  has_file: Bool = true,
}

// Reads a download that has one walk in each of its hours, though it may give that more than once.
pub fn Cow.read(edit self, given: [Walk]) {
  var walks = List<Walk>()
  @skipped = 0
  for walk in given {
    if walks.has(walk) { @skipped += walk.minutes * 60 + 1 } else { walks.push(walk) }
  }

  stepless = walks.filter(walk => walk.steps == 0).map(walk => walk.hour)
  @still = runs(stepless).filter(run => run.size >= 6)
  kept = walks.filter(walk => not @still.any(run => run.has(walk.hour)))
  @walks.extend(kept)
  @hours = kept.map(walk => walk.hour)
}

fn all_hours() -> List<Int> { List.filled_by(240, hour => hour) }

// Groups hours into runs of those in a row, earliest first.
fn runs(hours: [Int]) -> List<List<Int>> {
  var found = List<List<Int>>()
  for run in all_hours().split_where(hour => not hours.has(hour)) {
    if not run.is_empty() { found.push(copy run) }
  }

  found
}

fn Cow.rate(self, hour: Int) -> Int? {
  walks = @walks.filter(walk => walk.hour == hour)
  longest = try walks.map(walk => walk.minutes).max()
  kept = try walks.last_where(walk => walk.minutes == longest)
  if longest >= 20 { kept.steps * 60 / longest } else { none }
}

fn Cow.baseline(self, hour: Int, rules: Rules) -> List<Int> {
  List.filled_by(rules.window, day => hour - 24 * (day + 1)).filter_map(earlier => @rate(earlier))
}

// Her rate and her usual one, if the hour can be assessed.
fn Cow.paces(self, hour: Int, rules: Rules) -> (Int, Int)? {
  rates = @baseline(hour, rules).sorted()
  if rates.size < rules.min_days { return none }
  (try @rate(hour), rates[rates.size / 2])
}

fn Cow.is_raised(self, hour: Int, rules: Rules) -> Bool {
  (rate, usual) = @paces(hour, rules) else return false
  rate >= usual + 100 and 100 * rate >= (100 + rules.rise) * usual
}

fn Cow.baseline_days(self, rules: Rules) -> Int? {
  counted = @hours.filter(hour => @rate(hour) is not none)
  var groups = counted
    .map(first => counted.filter(hour => first <= hour <= first + 2))
    .filter(group => group.size == 3)
  if groups.is_empty() { groups.push(@hours) }
  groups.filter_map(group => group.map(hour => @baseline(hour, rules).size).max()).min()
}

fn Cow.pace_text(self, hours: [Int], rules: Rules) -> Text {
  paces = hours.filter_map(hour => @paces(hour, rules))
  rate = paces.sum(pace => pace.0) / paces.size
  "{rate} steps an hour against her usual {paces.sum(pace => pace.1) / paces.size}"
}

fn date(hour: Int) -> Text { "{time.date(Moment.from_ms(midnight) + 1h * hour)}" }
fn clock(hour: Int) -> Text { "{(hour % 24).zero_pad(2)}:00" }

fn times(run: [Int]) -> Text {
  (start, end) = (run[0], run[0] + run.size)
  until = if date(end) == date(start) { clock(end) } else { "{date(end)} {clock(end)}" }
  "{date(start)} {clock(start)} to {until}"
}

fn Cow.long_runs(self, rules: Rules) -> List<List<Int>> {
  raised = all_hours().filter(hour => @is_raised(hour, rules))
  between = all_hours().filter(hour => [-2, -1, 1, 2].all(step => raised.has(hour + step)))
  runs(raised + between).filter(run => run.size >= 3)
}

fn Cow.listed_runs(self, rules: Rules) -> List<List<Int>> {
  reaching = @long_runs(rules).filter(run => run.any(hour => @hours.has(hour)))
  if not reaching.is_empty() { return reaching }
  last = @hours.filter(hour => @rate(hour) is not none).max() else return []
  heats = @heats(rules)
  heat = heats.last_where(hours => hours[0] <= last < hours[0] + 18) else return []
  runs(heat)
}

// Her section's title, and her verdict's lines in it.
fn Cow.verdict(self, rules: Rules) -> (Text, List<Text>) {
  if not @has_file { return ("Not assessed", ["no file was given"]) }
  lines = @listed_runs(rules).map(run => {
    "{times(run)}, {@pace_text(run.filter(hour => @is_raised(hour, rules)), rules)}"
  })

  if not lines.is_empty() { return ("Likely in heat", lines) }
  if @baseline_days(rules) is some(days) and days < rules.min_days {
    return ("Not yet assessable", ["{days} of {rules.min_days} baseline days"])
  }

  if @hours.filter(hour => @rate(hour) is not none).max() is some(last)
      and @is_raised(last, rules) {
    rise = runs(all_hours().filter(hour => hour <= last and @is_raised(hour, rules))).last()
      else panic("it has the last hour")
    since = "{date(rise[0])} {clock(rise[0])}"
    return ("Worth watching", ["raised since {since}, {@pace_text(rise, rules)}"])
  }

  if not @still.is_empty() { return ("Not assessed", []) }
  assessed = @hours.filter(hour => @paces(hour, rules) is not none)
  if assessed.size < 3 { return ("Not assessed", ["too few hours were recorded"]) }
  end = assessed.sorted()[assessed.size - 1] + 1
  until = "{date(end)} {clock(end)}"
  (
    "No sign of heat",
    ["{assessed.size} hours assessed up to {until}, {@pace_text(assessed, rules)}"],
  )
}

fn Cow.lines(self, rules: Rules) -> List<Text> {
  var lines = @verdict(rules).1
  for run in @still {
    lines.push("no steps {times(run)}, check her and her collar")
  }

  if @skipped > 0 { lines.push("part of her file couldn't be used") }
  lines
}

// A line of the diary. Its day is counted from 2027-01-07.
pub data Note { day: Int, event: Text, cow: Text }

pub fn diary_of(notes: [Note]) -> Text {
  notes.map(note => "{date(24 * note.day)} {note.event} {note.cow}\n").join("")
}

// The diary, the days to wait, and the hour that it is now.
pub data Plan { notes: List<Note>, wait: Int, now: Int }

pub fn Plan.options(self) -> Text { "--wait {@wait} --now '{date(@now)} {clock(@now)}'" }

// Two numbers are one cow's if they're the same once they're padded to one width.
fn is_same_cow(a: Str, b: Str) -> Bool {
  are_numbers = [a, b].all(name => name != "" and name.bytes.all(byte => "0123456789".has(byte)))
  if are_numbers { a.pad_start(b.size, '0') == b.pad_start(a.size, '0') } else { a == b }
}

// The cow, and then the diary's other cows, which have no file, in order of name.
pub fn Plan.herd_with(self, cow: Cow) -> List<Cow> {
  var herd: List<Cow> = [cow]
  for name in @notes.map(note => note.cow).sorted() {
    if not herd.any(known => is_same_cow(known.name, name)) {
      herd.push(Cow { name, has_file: false })
    }
  }

  herd
}

fn Plan.days_of(self, cow: Cow, event: Str) -> List<Int> {
  @notes
    .filter(note => is_same_cow(note.cow, cow.name) and note.event == event)
    .map(note => note.day)
}

fn Plan.is_in_calf(self, cow: Cow) -> Bool {
  ends = @days_of(cow, "calved") + @days_of(cow, "empty")
  @days_of(cow, "in-calf").any(day => not ends.any(end => end > day))
}

// The hours of each of her heats, earliest first.
fn Cow.heats(self, rules: Rules) -> List<List<Int>> {
  var heats = List<List<Int>>(), previous_end = -99
  for run in @long_runs(rules) {
    if run[0] - previous_end > 6 { heats.push([]) }
    heats[heats.size - 1].extend(run)
    previous_end = run[0] + run.size
  }

  heats
}

fn Plan.advice(self, cow: Cow, began: Int) -> Text {
  if not @notes.any(note => is_same_cow(note.cow, cow.name)) {
    return "no advice: she isn't in the diary"
  }

  if @is_in_calf(cow) { return "don't inseminate: in calf, have her checked" }
  if @days_of(cow, "calved").max() is some(day) and began / 24 < day + @wait {
    return "don't inseminate: calved {date(24 * day)}"
  }

  if @days_of(cow, "served").max() is some(day) and day >= began / 24 {
    return "already served {date(24 * day)}"
  }

  end = "{date(began + 18)} {clock(began + 18)}"
  if @now >= began + 18 { return "too late to inseminate since {end}" }
  if @now >= began + 6 { return "inseminate now, until {end}" }
  "inseminate {times(List.filled_by(12, index => began + 6 + index))}"
}

// Her advice or due line.
fn Plan.last_line(self, cow: Cow, rules: Rules) -> Text? {
  heats = if cow.has_file { cow.heats(rules) } else { [] }
  if cow.has_file and cow.listed_runs(rules).last() is some(run) {
    hours = heats.first_where(heat => heat.has(run[0])) else panic("each run is in a heat")
    return @advice(cow, hours[0])
  }

  today = @now / 24
  since = try (@days_of(cow, "served") + heats.map(hours => hours[0] / 24)).max()
  is_waiting = @days_of(cow, "calved").any(day => today < day + @wait)
  if @is_in_calf(cow) or is_waiting or not 18 <= today - since <= 24 { return none }
  "due in heat, {today - since} days after {date(24 * since)}"
}

fn Cow.title(self, rules: Rules, plan: Plan?) -> Text {
  title = @verdict(rules).0
  is_due = title == "No sign of heat" and plan?.last_line(self, rules) is not none
  if is_due { "Due in heat" } else { title }
}

// What standard error says of her latest download.
pub fn Cow.problems(self) -> Text {
  if not @has_file { return "collar: no file was given for cow {@name}\n" }
  var problems = List<Text>()
  if @skipped > 0 {
    problems.push("skipped {@skipped.with_commas()} records with a repeated or earlier time")
  }

  for run in @still { problems.push("no steps {times(run)}") }
  if @hours.is_empty() and @still.is_empty() { problems.push("the file has no recorded time") }
  problems.map(problem => "collar: {@name}.bin: {problem}\n").join("")
}

// The report on the latest downloads.
pub fn report_on(herd: [Cow], rules: Rules, plan: Plan? = none) -> Text {
  width = herd.map(cow => cow.name.size).max() else 0
  var report = ""
  for title in [
    "Likely in heat", "Worth watching", "Not assessed", "Not yet assessable", "Due in heat",
    "No sign of heat",
  ] {
    cows = herd.filter(cow => cow.title(rules, plan) == title).sorted_by(cow => cow.name[..])
    if cows.is_empty() and title != "Likely in heat" { continue }
    report.add("{title}: {cows.size} {if cows.size == 1 { "cow" } else { "cows" }}\n")
    for cow in cows {
      var lines = cow.lines(rules)
      if plan?.last_line(cow, rules) is some(line) { lines.push(line) }
      for index, line in lines {
        label = if index == 0 { cow.name } else { "" }
        report.add("  {label.pad_end(width)}  {line}\n")
      }
    }
  }

  report
}
