// One cow's tallies from all of her downloads, which are kept between runs.
import bytes { Bytes }
import ./activity { Hour, Tally }

pub type History { pub readonly cow: Text, pub readonly hours: Map<Hour, Tally> }

History is Bytes { is_saved = true }

pub table BadHistory | message: Str {
  unreadable         | "the history is damaged"
  another_cow        | "the history is another cow's"
}

pub fn History.new(cow: Str) -> History { History { cow, hours: Map() } }

// Reads the cow's saved history, or starts one if nothing is saved.
pub fn load(cow: Str, saved: [u8]?) -> History {
  claim if succeeds { result.cow == cow }
  claim if saved is none { succeeds and result.hours.is_empty() }

  contents = saved else return History.new(cow)
  history = bytes.try_decode<History>(contents) else fail BadHistory.unreadable
  if history.cow != cow { fail BadHistory.another_cow }
  history
}

pub fn History.encode(self) -> List<u8> { bytes.encode(self) }

claim every history: History { bytes.try_decode<History>(bytes.encode(history)) == history }

// Tallies of the same hour are never summed, since they may come from the same records.
spec fn fuller(saved: Tally?, new: Tally?) -> Tally? {
  if saved is some(a) and new is some(b) and a.recorded_ms > b.recorded_ms { return saved }
  if new is none { saved } else { new }
}

// Where two downloads share an hour, this keeps the one that recorded more of it.
pub fn History.add(edit self, download: Map<Hour, Tally>) {
  claim @cow == old @cow
  claim every hour: Hour {
    @hours.get(hour) == fuller((old @hours).get(hour), download.get(hour))
  }

  for hour, tally in download {
    if @hours.get(hour) is some(saved) and saved.recorded_ms > tally.recorded_ms { continue }
    @hours[hour] = tally
  }
}

// States for the prover that reading a download again changes nothing.
pub fn adding_again_changes_nothing(
  edit history: History,
  download: Map<Hour, Tally>,
  hour: Hour,
) -> Bool {
  claim result

  history.add(download)
  once = history.hours.get(hour)
  history.add(download)
  history.hours.get(hour) == once
}
