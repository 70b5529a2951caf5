// collar --history FOLDER [--diary FILE] FILE...
//
// Reads a day's downloads, adds each to its cow's history, and prints which cows look to be in
// heat. With a breeding diary, it also says when to inseminate them, and which cows are due.
import cli
import cores
import io
import system
import zone { Zone }
import ./activity { Hour, Tally }
import ./breeding { Breeding }
import ./diary { Day, Diary, day_of }
import ./history { History }
import ./names { cow_of, key_of }
import ./options { Files, Options, count_diaries, moment_of, no_line_is_shared, repeated_cow }
import ./raised { Policy }
import ./report { Entry }
import ./stillness { is_in_still_stretch }
import ./verdict { Heat, Verdict, assess, heat_of }

// A history is only ever replaced whole, by save_download.
claim never uses files except [io.read, io.make_folders, io.update, zone.local, system.time_zone]
claim never uses io.update except [save_download]

// Advice reaches the report in just one way.
claim never uses Entry.add_advice except [Outcome.add_breeding_line]

// What the command has been asked to do, once all of that has been found sound.
data Job { files: Files, folder: Path, policy: Policy, local: Zone, breeding: Breeding? }

// Why the command couldn't start.
data Refusal { message: Text }

// A cow's part of the report, and the messages about her files for standard error.
data Outcome { entry: Entry, problems: List<Text> }

// A verdict, and the history that it was reached on.
data Judgment { history: History, verdict: Verdict }

// She's only judged if she has a readable file and a usable history.
data Assessment { outcome: Outcome, judgment: Judgment? = none }

// Ends a judged cow's entry with the line that the diary calls for, if any. `heat` is none if her
// history has no heat.
fn Outcome.add_breeding_line(edit self, breeding: Breeding, heat: Heat?) {
  claim @entry.only_adds_to(old @entry) and @problems == old @problems

  // Advice is only for a flagged cow, and is about her own heat. Only the others can be due.
  claim before Entry.add_advice(_, advice, _) {
    heat is some(:flagged(began)) and advice == breeding.advice(old @entry.cow, began)
  }

  claim if heat is some(:flagged(_)) { Entry.add_advice called and Entry.add_due never called }

  match heat {
    some(:flagged(began)) => @entry.add_advice(breeding.advice(@entry.cow, began), breeding.local)
    some(:latest(began)) => @add_due_line(breeding, latest_heat: began)
    none => @add_due_line(breeding)
  }
}

// Ends her entry with a line if she's due. Without a heat, only her services count.
fn Outcome.add_due_line(edit self, breeding: Breeding, latest_heat: Hour? = none) {
  claim @entry.only_adds_to(old @entry) and @problems == old @problems

  if breeding.due(@entry.cow, latest_heat) is some(due) { @entry.add_due(due) }
}

// Adds a download's hours to the cow's saved history, and returns the whole of it.
fn save_download(folder: Path, cow: Str, hours: Map<Hour, Tally>) -> History {
  // No hour from before 2020 is ever added. The first of that year is hour 438,288.
  proved require every hour, _ in hours { hour >= 438_288 }

  claim if succeeds { result.cow == cow }

  var updated = History.new(cow)
  io.update("{folder}/{cow}.history", saved => {
    // What's written is all that was saved, with the download added, and it's what she's judged on.
    claim if succeeds {
      history.load(cow, result) == updated
        and history.is_merge(updated, history.load(cow, saved), hours)
    }

    updated = history.load(cow, saved)
    updated.add(hours)
    updated.encode()
  })

  updated
}

// Trouble with one cow's files goes in her outcome, so that the rest of the herd is still assessed.
// It isn't given the diary, which therefore can't change her verdict or what's saved.
fn assess_cow(file: cli.File, folder: Path, policy: Policy, local: Zone) -> Assessment {
  // What's measured is her file.
  claim before activity.measure(contents) {
    last io.read(path, _) returned bytes and path == file.path() and contents == bytes
  }

  // All of that goes into her history but for its still stretches, which never do.
  claim before save_download(into, name, added) {
    into == folder
      and name == cow_of(file.text())
      and last activity.measure(_) returned measured
      and every hour: Hour {
        if is_in_still_stretch(measured.hours, hour) {
          not added.has(hour)
        } else {
          added.get(hour) == measured.hours.get(hour)
        }
      }
  }

  // She's judged against that history, on the hours that were added alone.
  claim before assess(judged, judged_hours, rules) {
    rules == policy
      and last save_download(_, _, added) returned saved
      and identical(judged, saved)
      and judged_hours == added.keys()
  }

  // A cow that has a still stretch is never cleared.
  claim if result.outcome.entry.is_cleared() {
    last activity.measure(_) returned measured
      and every hour: Hour { not is_in_still_stretch(measured.hours, hour) }
  }

  // A file only passes as sound if it recorded some time, and all of it was used and saved.
  claim if result.outcome.problems.is_empty() {
    save_download returned _
      and last activity.measure(_) returned measured
      and not measured.hours.is_empty()
      and measured.damage is none
      and measured.not_finite_records + measured.repeated_records == 0
      and every hour: Hour { not is_in_still_stretch(measured.hours, hour) }
  }

  cow = cow_of(file.text())
  download = activity.measure(io.read(file.path())) catch e {
    entry = Entry.of_failure(cow, :unreadable_file)
    return Assessment { outcome: Outcome { entry, problems: [e.unquoted()] } }
  }

  still = stillness.stretches_in(download.hours)
  hours = stillness.without(download.hours, still)
  var problems = report.file_problems(file.text(), download, still, local)
  updated = save_download(folder, cow, hours) catch e {
    problems.push(match e {
      history.BadHistory(bad) => "{folder.display()}/{cow}.history: {bad.message}"
      io.Error(error) => error.unquoted()
    })

    var entry = Entry.of_failure(cow, :unusable_history)
    entry.add_still_stretches(still, local)
    return Assessment { outcome: Outcome { entry, problems } }
  }

  verdict = assess(updated, hours.keys(), policy)
  var entry = Entry.of_verdict(updated, verdict, still, policy, local)
  entry.add_unused_parts(download)
  Assessment {
    outcome: Outcome { entry, problems },
    judgment: Judgment { history: updated, verdict },
  }
}

// Assesses a cow, and then adds what the diary says of her. Her heat is only looked for if there's
// a diary, since that can take a search of her whole history.
fn outcome_of(file: cli.File, job: Job) -> Outcome {
  // Her heat is found in the history that she was judged on, and by the same rules.
  claim before heat_of(searched, given, rules) {
    last assess(judged, _, judged_by) returned verdict
      and identical(searched, judged)
      and given == verdict
      and rules == judged_by
  }

  // With a diary she gets advice exactly if she's flagged, and without one she never does.
  claim (Entry.add_advice called) == (job.breeding is not none and result.entry.is_flagged())
  claim if result.entry.is_flagged() { Entry.add_due never called }

  assessment = assess_cow(file, job.folder, job.policy, job.local)
  var outcome = assessment.outcome
  breeding = job.breeding else return outcome
  if assessment.judgment is some(Judgment { history, verdict }) {
    outcome.add_breeding_line(breeding, heat_of(history, verdict, job.policy))
  } else {
    outcome.add_due_line(breeding)
  }

  outcome
}

// The outcomes for the diary's cows that were given no file.
fn missing_cows(known: Diary, files: [cli.File]) -> List<Outcome> {
  // She's missing exactly when no file is hers, however its name writes her number.
  claim every cow in known.cows() {
    (any outcome in result { outcome.entry.cow == cow })
      == not any file in files { key_of(cow_of(file.text())) == key_of(cow) }
  }

  given = Set.of(files.map(file => Text(key_of(cow_of(file.text())))))
  known.cows().filter(cow => not given.has(key_of(cow))).map(cow => Outcome {
    entry: Entry.of_failure(cow, :no_file),
    problems: [report.no_file_problem(cow)],
  })
}

fn assess_herd(job: Job) -> List<Outcome> {
  outcomes = cores.map(job.files, file => outcome_of(file, job))
  breeding = job.breeding else return outcomes
  var missing = missing_cows(breeding.diary, job.files)
  for edit outcome in missing { outcome.add_due_line(breeding) }
  outcomes + missing
}

fn read_diary(file: cli.File, today: Day) -> Diary {
  lines = diary.parse(io.read(file.path()), today) catch e {
    fail Refusal {
      message: match e {
        diary.BadLine(bad) => "{file.text()}: line {bad.number}: {bad.fault.message}"
        io.Error(error) => error.unquoted()
      },
    }
  }

  Diary.of(lines)
}

// Checks the options, reads the clock and the diary, and only then makes the history folder.
fn prepare(options: Options) -> Job {
  if count_diaries(Env.args()) > 1 { fail Refusal { message: "--diary can only be given once" } }
  if repeated_cow(options.files) is some(cow) {
    fail Refusal { message: "more than one file is for cow {cow}" }
  }

  local = zone.local(system.time_zone()) catch e { fail Refusal { message: "{e}" } }
  now = (if options.now is some(text) { moment_of(text, local) } else { Clock.now() }) catch e {
    fail Refusal { message: e.message }
  }

  breeding: Breeding? = if options.diary is some(file) {
    Breeding { diary: read_diary(file, day_of(now, local)), wait: options.wait, now, local }
  } else {
    none
  }

  folder = options.history.path()
  io.make_folders(folder) catch e { fail Refusal { message: e.unquoted() } }
  Job { files: options.files, folder, policy: options.policy(), local, breeding }
}

fn report_error(exit_code: u8, message: Str) -> u8 {
  io.report(exit_code, "collar: {system.unquoted_line(message)}")
}

// Prints the messages and then the report, and returns the exit code.
fn print_outcomes(outcomes: [Outcome]) -> u8 {
  var exit_code: u8 = 0
  for outcome in outcomes {
    for problem in outcome.problems { exit_code = report_error(1, problem) }
  }

  io.write_stdout(report.render(outcomes.map(outcome => outcome.entry))) catch e {
    return report_error(3, "the report is incomplete: {e}")
  }

  exit_code
}

fn main() -> u8 {
  // Every cow is judged by the options that were given.
  claim before assess_cow(_, _, rules, _) {
    any cli.read<Options>(_, _, _, _, _) returned given {
      rules.window == given.window
        and rules.min_days == given.min_days
        and rules.rise_percent == given.rise
    }
  }

  // If there's a diary, nothing is made or saved until it has been found sound.
  claim before io.make_folders(_, _) {
    every cli.read<Options>(_, _, _, _, _) returned given {
      given.diary is none or diary.parse returned _
    }
  }

  // Nor is it if some line, in any diary, could count for two of the files.
  claim before io.make_folders(_, _) {
    every cli.read<Options>(_, _, _, _, _) returned given { no_line_is_shared(given.files) }
  }

  claim before assess_cow(_, _, _, _) { io.make_folders called }

  options = cli.read<Options>("collar") catch e { return cli.report(e) }
  job = prepare(options) catch e { return report_error(2, e.message) }
  print_outcomes(assess_herd(job))
}
