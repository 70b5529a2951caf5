// What the tests in this folder share. They run the real main on a simulated machine, where the
// histories are kept in herd/. The collars' files are made by ../collars.tests.
import server/scenarios { CommandResult, main_host, read_file_bytes, run_command, write_file }
import ../activity { Tally, hour_ms }
import ../collars { download, january }
import ../history { History }

// Its clocks go from 01:00 to 02:00 on 2027-03-28, and from 02:00 back to 01:00 on 2027-10-31.
pub const british = "GMT0BST,M3.5.0/1,M10.5.0"

// Gives cow a the same steps in each of the three hours from each of these times.
pub fn write_history(starts: [Int], steps: Int) {
  var saved = History.new("a")
  for start in starts {
    first = start / hour_ms
    saved.add(
      Map.of([first, first + 1, first + 2], hour => (hour, Tally { steps, recorded_ms: hour_ms }))
    )
  }

  write_file("herd/a.history", saved.encode())
}

// Saves a baseline of 210 steps an hour for cow 0412, for this many hours from `start` on.
pub fn save_baseline(start: Int, hours: Int) {
  write_file("0412.bin", download(start, List.filled(hours, 210)))
  expect run_command("--history herd 0412.bin").exit_code == 0
}

// Gives cow 0412 a baseline on 1 January, and two files: a/ has that and a run from 02:00 on the
// 2nd, and b/ has a run from 11:00, which is the same heat.
pub fn write_two_runs() {
  baseline = download(january(1, 2), [210, 210, 210]) + download(january(1, 11), [210, 210, 210])
  write_file("a/0412.bin", baseline + download(january(2, 2), [900, 900, 900]))
  write_file("b/0412.bin", download(january(2, 11), [900, 900, 900]))
}

// Gives cow 0412 a heat from 03:00 to 08:00 on 2 January, whose middle hour wasn't recorded.
pub fn write_heat_with_a_gap() {
  // The hour from 06:00 has its baseline from 30 December.
  baseline = download(january(1, 6) - 48 * hour_ms, [210])
    + download(january(1, 3), [210, 210])
    + download(january(1, 7), [210])
  heat = download(january(2, 3), [840, 960]) + download(january(2, 6), [930, 870])
  write_file("a/0412.bin", baseline + heat)
}

// Runs the command with this diary, at this local time. One baseline day is enough.
pub fn run_with_diary(text: Str, now: Str, rest: Str, zone_name: Str = "UTC") -> CommandResult {
  write_file("diary.txt", text)
  run_command("TZ={zone_name} --history herd --min-days 1 --diary diary.txt --now '{now}' {rest}")
}

// The report on 0412 alone, when she's flagged for these times.
pub fn flagged_report(times: Str, advice: Str) -> Text {
  "Likely in heat: 1 cow\n  0412  {times}, 900 steps an hour against her usual 210\n        {advice}\n"
}

pub fn saved_history(cow: Str) -> History {
  history.load(cow, read_file_bytes("herd/{cow}.history"))
}

// A refused command says why, prints no report, and doesn't even make the history folder.
pub fn expect_refused(result: CommandResult, message: Str) {
  expect result.exit_code == 2 and result.stdout == ""
  expect result.stderr.contains(message)
  expect not main_host().edit_disk(disk => disk.is_folder("herd"))
}
