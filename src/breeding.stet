// Decides, from the diary, whether and when a flagged cow should be inseminated.
import zone { Zone }
import ./activity { Hour, start_of }
import ./diary { Day, Diary, Latest, day_of }

// The time to inseminate, counted from the start of her heat.
const time_starts = 6h
const time_is_over = 18h

// How many days after calving she's left before she's served.
pub type Wait = Int where 0 <= it <= 365

pub data Breeding { diary: Diary, wait: Wait, now: Moment, local: Zone }

pub type Advice =
  | not_in_diary
  | in_calf
  | waiting(calved: Day)
  | already_served(Day)
  | too_late(since: Moment)
  | inseminate_now(until: Moment)
  | inseminate_later(from: Moment, until: Moment)

fn is_in_calf(latest: Latest) -> Bool {
  checked = latest.in_calf else return false
  not (latest.calved is some(calved) and calved > checked)
    and not (latest.empty is some(empty) and empty > checked)
}

fn Breeding.is_waiting(self, calved: Day, day: Day) -> Bool { day < calved + @wait }

// Advises on a flagged cow whose heat began with this hour.
pub fn Breeding.advice(self, cow: Str, first_hour: Hour) -> Advice {
  latest = @diary.latest(cow) else return :not_in_diary
  if is_in_calf(latest) { return :in_calf }

  began = start_of(first_hour)
  day = day_of(began, @local)
  if latest.calved is some(calved) and @is_waiting(calved, day) { return :waiting(calved) }
  if latest.served is some(served) and served >= day { return :already_served(served) }

  (from, until) = (began + time_starts, began + time_is_over)
  if @now >= until { return :too_late(until) }
  if @now >= from { :inseminate_now(until) } else { :inseminate_later(from, until) }
}
