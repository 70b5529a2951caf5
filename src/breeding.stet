// Decides, from the diary, whether and when a flagged cow should be inseminated, and which
// other cows are due in heat.
import zone { Zone }
import ./activity { Hour, start_of }
import ./diary { Day, Diary, Latest, day_of }

// The time to inseminate, counted from the start of her heat.
const time_starts = 6h
const time_is_over = 18h

// The days on which she's due, counted from her latest service or heat.
const first_due_day = 18
const last_due_day = 24

// How many days after calving she's left before she's served.
pub type Wait = Int where 0 <= it <= 365

pub data Breeding { diary: Diary, wait: Wait, now: Moment, local: Zone }

pub type Advice =
  | not_in_diary
  | in_calf
  | waiting(calved: Day)
  | already_served(Day)
  | too_late(since: Moment)
  | inseminate_now(until: Moment)
  | inseminate_later(from: Moment, until: Moment)

fn is_in_calf(latest: Latest) -> Bool {
  checked = latest.in_calf else return false
  not (latest.calved is some(calved) and calved > checked)
    and not (latest.empty is some(empty) and empty > checked)
}

fn Breeding.is_waiting(self, calved: Day, day: Day) -> Bool { day < calved + @wait }

// Advises on a flagged cow whose heat began with this hour.
pub fn Breeding.advice(self, cow: Str, first_hour: Hour) -> Advice {
  latest = @diary.latest(cow) else return :not_in_diary
  if is_in_calf(latest) { return :in_calf }

  began = start_of(first_hour)
  day = day_of(began, @local)
  if latest.calved is some(calved) and @is_waiting(calved, day) { return :waiting(calved) }
  if latest.served is some(served) and served >= day { return :already_served(served) }

  (from, until) = (began + time_starts, began + time_is_over)
  if @now >= until { return :too_late(until) }
  if @now >= from { :inseminate_now(until) } else { :inseminate_later(from, until) }
}

// Today is this many days after her latest service or the start of her latest heat.
pub data Due { days: Int, since: Day }

// Returns none unless this cow, which isn't flagged, is due today. She needn't be in the diary.
pub fn Breeding.due(self, cow: Str, latest_heat: Hour?) -> Due? {
  latest = @diary.latest(cow) else Latest {}
  today = day_of(@now, @local)
  if is_in_calf(latest) { return none }
  if latest.calved is some(calved) and @is_waiting(calved, today) { return none }

  since = try match latest_heat {
    some(first_hour) => some(diary.later(latest.served, day_of(start_of(first_hour), @local)))
    none => latest.served
  }

  days = today - since
  if first_due_day <= days <= last_due_day { Due { days, since } } else { none }
}
