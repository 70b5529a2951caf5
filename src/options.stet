// The command line, and the checks of it that `cli.read` can't make.
import cli
import system
import time
import zone { LocalTime, Zone }
import ./baseline { Days }
import ./breeding { Wait }
import ./diary
import ./names { cow_of, key_of }
import ./raised { Percent, Policy }

// Reads a day's collar files, and reports which cows look to be coming into heat.
pub data Options {
  files: Files,         // one for each cow, named after her, as in 0412.bin
  history: cli.File,    // where the cows' earlier days are kept
  window: Days = 10,    // how many days back a baseline reaches
  min_days: Days = 7,   // how many of those days a cow needs before she's assessed
  rise: Percent = 100,  // how far above her baseline an hour has to be
  diary: cli.File?,     // the breeding diary, with lines such as "2026-12-18 served 0412"
  wait: Wait = 50,      // how many days after calving a cow isn't to be served
  now: Text?,           // a local time such as "2027-01-08 14:00", in place of the clock's
} where min_days <= window, "--min-days is more than --window"

pub type Files = List<cli.File> where it.size > 0

pub Options is cli.Cli {
  files as "FILE",
  history as "--history FOLDER",
  window as "--window DAYS",
  min_days as "--min-days DAYS",
  rise as "--rise PERCENT",
  diary as "--diary FILE",
  wait as "--wait DAYS",
  now as "--now TIME"
}

pub fn Options.policy(self) -> Policy {
  Policy { window: @window, min_days: @min_days, rise_percent: @rise }
}

pub spec fn no_line_is_shared(files: [cli.File]) -> Bool {
  every line: diary.Line {
    every index, file in files {
      if line.is_about(cow_of(file.text())) {
        every earlier in files[..index] { not line.is_about(cow_of(earlier.text())) }
      }
    }
  }
}

pub fn repeated_cow(files: [cli.File]) -> Text? {
  claim if result is none { no_line_is_shared(files) }

  var seen = Set<Text>()
  for file in files {
    cow = cow_of(file.text())
    if seen.has(key_of(cow)) { return cow }
    seen.add(key_of(cow))
  }

  none
}

// `cli.read` keeps only the last value of an option. It can refuse every repeat, but not just this
// one, and for a list the help would say that it can be repeated.
pub fn count_diaries(args: [system.Setting]) -> Size {
  operands_from = args.find_where(arg => arg == "--") else args.size
  args[..operands_from].count(arg => arg == "--diary" or arg.starts_with("--diary="))
}

pub table BadTime | message: Str {
  malformed       | "--now has to be a date and a time, such as \"2027-01-08 14:00\""
  skipped         | "--now is a time that the clocks skip"
}

// Of a time that the clocks show twice, this returns the earlier.
pub fn moment_of(text: Str, local: Zone) -> Moment {
  (date_text, some(clock_text)) = text.cut(' ') else fail BadTime.malformed
  if clock_text.size != "HH:MM".size { fail BadTime.malformed }
  date = time.Date.parse(date_text) else fail BadTime.malformed
  clock = time.TimeOfDay.parse(clock_text) else fail BadTime.malformed
  match local.to_moment(LocalTime { date, time: clock }) {
    :unique(moment) | :ambiguous(moment, _) => moment
    :skipped(..) => fail BadTime.skipped
  }
}
