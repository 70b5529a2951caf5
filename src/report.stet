// Words the herd's report, with the cows that need the inseminator first, and the messages about
// their files.
import printf
import time
import zone { Zone }
import ./activity { Download, Hour, start_of }
import ./breeding { Advice, Due }
import ./diary { Day }
import ./history { History }
import ./raised { Policy, raised_hours }
import ./stillness { StillStretch }
import ./verdict { Verdict }

const date_and_time = "%Y-%m-%d %H:%M"

table Section  | title: Str {
  in_heat      | "Likely in heat"
  watch        | "Worth watching"
  not_assessed | "Not assessed"
  not_yet      | "Not yet assessable"
  due          | "Due in heat"
  no_sign      | "No sign of heat"
}

// Why a cow isn't assessed.
pub table Failure     | reason: Str {
  no_file             | "no file was given"
  unreadable_file     | "her file can't be read"
  unusable_history    | "her history can't be updated"
  too_little_recorded | "too few hours were recorded"
}

// What the report says of one cow.
pub type Entry { pub readonly cow: Text, section: Section, details: List<Text> }

pub spec fn Entry.is_cleared(self) -> Bool { @section is :due | :no_sign }

pub spec fn Entry.is_flagged(self) -> Bool { @section is :in_heat }

// Whether this is the earlier entry with at most a line added, and at most a move to "Due in heat".
pub spec fn Entry.only_adds_to(self, earlier: Entry) -> Bool {
  @cow == earlier.cow
    and (@section == earlier.section or (earlier.section is :no_sign and @section is :due))
    and earlier.details.size <= @details.size <= earlier.details.size + 1
    and @details[..earlier.details.size] == earlier.details
}

pub fn Entry.of_verdict(
  history: History,
  verdict: Verdict,
  still: [StillStretch],
  policy: Policy,
  local: Zone,
) -> Entry {
  proved require verdict.can_be_shown(history, policy)

  claim result.cow == history.cow
  claim (result.section is :in_heat) == (verdict is :in_heat(_))
  claim (result.section is :watch) == (verdict is :worth_watching(_))
  claim (result.section is :not_yet) == (verdict is :not_yet_assessable(_))
  claim (result.section is :no_sign) == (verdict is :no_sign(_) and still.is_empty())
  claim result.section is not :due

  cow = history.cow
  var entry = match verdict {
    :in_heat(runs) => {
      details = runs.map(run => {
        pace = pace_in(raised_hours(history, run.first, run.last, policy), history, policy)
        "{times_of(run.first, run.last, local)}, {pace}"
      })

      Entry { cow, section: :in_heat, details }
    }
    :worth_watching(rise) => {
      since = local.format(date_and_time, start_of(rise.first))
      pace = pace_in(raised_hours(history, rise.first, rise.last, policy), history, policy)
      Entry { cow, section: :watch, details: ["raised since {since}, {pace}"] }
    }
    :not_yet_assessable(days) => Entry {
      cow,
      section: :not_yet,
      details: ["{days} of {policy.min_days} baseline days"],
    }
    :too_little_recorded | :no_sign(_) if not still.is_empty() => Entry {
      cow,
      section: :not_assessed,
      details: [],
    }
    :too_little_recorded => Entry.of_failure(cow, :too_little_recorded)
    :no_sign(hours) => {
      last = hours.max() else panic("she's only cleared on some hours")
      until = local.format(date_and_time, start_of(last + 1))
      detail = "{hours.size} hours assessed up to {until}, {pace_in(hours, history, policy)}"
      Entry { cow, section: :no_sign, details: [detail] }
    }
  }

  entry.add_still_stretches(still, local)
  entry
}

pub fn Entry.of_failure(cow: Str, failure: Failure) -> Entry {
  Entry { cow, section: :not_assessed, details: [failure.reason] }
}

fn Entry.add_note(edit self, note: Str) { @details.push(note) }

pub fn Entry.add_still_stretches(edit self, still: [StillStretch], local: Zone) {
  for stretch in still {
    @add_note("{no_steps_text(stretch, local)}, check her and her collar")
  }
}

pub fn Entry.add_unused_parts(edit self, download: Download) {
  if not unused_parts(download).is_empty() { @add_note("part of her file couldn't be used") }
}

pub fn Entry.add_advice(edit self, advice: Advice, local: Zone) {
  @add_note(match advice {
    :not_in_diary => "no advice: she isn't in the diary"
    :in_calf => "don't inseminate: in calf, have her checked"
    :waiting(calved) => "don't inseminate: calved {date_of(calved)}"
    :already_served(day) => "already served {date_of(day)}"
    :too_late(since) => "too late to inseminate since {local.format(date_and_time, since)}"
    :inseminate_now(until) => "inseminate now, until {local.format(date_and_time, until)}"
    :inseminate_later(from, until) => "inseminate {times_between(from, until, local)}"
  })
}

pub fn Entry.add_due(edit self, due: Due) {
  @add_note("due in heat, {due.days} days after {date_of(due.since)}")
  if @section is :no_sign { @section = :due }
}

// What standard error says of a cow's file, if it isn't sound.
pub fn file_problems(
  path: Str,
  download: Download,
  still: [StillStretch],
  local: Zone,
) -> List<Text> {
  var faults = unused_parts(download) + still.map(stretch => no_steps_text(stretch, local))
  if download.hours.is_empty() { faults.push("the file has no recorded time") }
  faults.map(fault => "{path}: {fault}")
}

pub fn no_file_problem(cow: Str) -> Text { "no file was given for cow {cow}" }

// Describes the records that weren't used.
fn unused_parts(download: Download) -> List<Text> {
  var problems = List<Text>()
  if download.damage is some(damage) { problems.push("{damage}") }
  for (count, fault) in [
    (download.not_finite_records, "a reading that isn't a finite number"),
    (download.repeated_records, "a repeated or earlier time"),
  ] {
    if count > 0 {
      problems.push("skipped {count.with_noun("record", "records")} with {fault}")
    }
  }

  problems
}

fn no_steps_text(stretch: StillStretch, local: Zone) -> Text {
  "no steps {times_of(stretch.first, stretch.last, local)}"
}

fn date_of(day: Day) -> time.Date { time.Date.from_day_number(day) }

fn times_of(first: Hour, last: Hour, local: Zone) -> Text {
  times_between(start_of(first), start_of(last + 1), local)
}

fn times_between(start: Moment, end: Moment, local: Zone) -> Text {
  is_one_day = local.to_local(start).date == local.to_local(end).date
  end_pattern = if is_one_day { "%H:%M" } else { date_and_time }
  "{local.format(date_and_time, start)} to {local.format(end_pattern, end)}"
}

// Averages over hours that were assessed.
fn pace_in(hours: [Hour], history: History, policy: Policy) -> Text {
  // A panic here would lose the whole herd's report.
  proved require not hours.is_empty()
  proved require every hour in hours { raised.can_be_assessed(history, hour, policy) }

  var rates = 0, usuals = 0
  for hour in hours {
    comparison = raised.compare(history, hour, policy) else panic("an assessed hour has a baseline")
    rates += comparison.rate
    usuals += comparison.usual
  }

  "{rates / hours.size} steps an hour against her usual {usuals / hours.size}"
}

pub fn render(entries: [Entry]) -> Text {
  width = entries.map(entry => entry.name().char_count()).max() else 0
  var text = ""
  for section in Section.all {
    members = entries.filter(entry => entry.section == section).sorted_by(entry => entry.cow[..])

    // That nobody is in heat is news too.
    if members.is_empty() and section != :in_heat { continue }
    text.add("{section.title}: {members.size.with_noun("cow", "cows")}\n")
    for entry in members {
      for index, detail in entry.details {
        label = if index == 0 { entry.name() } else { "" }
        text.add("  {label.pad_end(width)}  {detail}\n")
      }
    }
  }

  text
}

// Her name comes from a file's, so it may hold anything.
fn Entry.name(self) -> Text { printf.replace_control_chars(@cow) }
