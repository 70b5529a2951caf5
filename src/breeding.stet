// Decides, from the diary, whether and when a flagged cow should be inseminated, and which
// other cows are due in heat.
import zone { Zone }
import ./activity { Hour, start_of }
import ./diary { Day, Diary, Event, Latest, Line, day_of }
import ./heat { insemination_end_hours, insemination_start_hours }

// The days on which she's due, counted from her latest service or heat.
const first_due_day = 18
const last_due_day = 24

// How many days after calving she's left before she's served.
pub type Wait = Int where 0 <= it <= 365

pub data Breeding { diary: Diary, wait: Wait, now: Moment, local: Zone }

pub type Advice =
  | not_in_diary
  | in_calf
  | waiting(calved: Day)
  | already_served(Day)
  | too_late(since: Moment)
  | inseminate_now(until: Moment)
  | inseminate_later(from: Moment, until: Moment)

pub spec fn Advice.is_to_inseminate(self) -> Bool {
  self is :inseminate_now(_) | :inseminate_later(..)
}

fn is_in_calf(latest: Latest) -> Bool {
  checked = latest.in_calf else return false
  not (latest.calved is some(calved) and calved > checked)
    and not (latest.empty is some(empty) and empty > checked)
}

fn Breeding.is_waiting(self, calved: Day, day: Day) -> Bool { day < calved + @wait }

// Advises on a flagged cow whose heat began with this hour.
pub fn Breeding.advice(self, cow: Str, first_hour: Hour) -> Advice {
  latest = @diary.latest(cow) else return :not_in_diary
  if is_in_calf(latest) { return :in_calf }

  began = start_of(first_hour)
  day = day_of(began, @local)
  if latest.calved is some(calved) and @is_waiting(calved, day) { return :waiting(calved) }
  if latest.served is some(served) and served >= day { return :already_served(served) }

  from = began + 1h * insemination_start_hours
  until = began + 1h * insemination_end_hours
  if @now >= until { return :too_late(until) }
  if @now >= from { :inseminate_now(until) } else { :inseminate_later(from, until) }
}

// Today is this many days after her latest service or the start of her latest heat.
pub data Due { days: Int, since: Day }

// Returns none unless this cow, which isn't flagged, is due today. She needn't be in the diary.
pub fn Breeding.due(self, cow: Str, latest_heat: Hour?) -> Due? {
  latest = @diary.latest(cow) else Latest {}
  today = day_of(@now, @local)
  if is_in_calf(latest) { return none }
  if latest.calved is some(calved) and @is_waiting(calved, today) { return none }

  since = try match latest_heat {
    some(first_hour) => some(diary.later(latest.served, day_of(start_of(first_hour), @local)))
    none => latest.served
  }

  days = today - since
  if first_due_day <= days <= last_due_day { Due { days, since } } else { none }
}

// The rest states the rules for the prover, in terms of the diary's lines.

// Whether she has a line of the event with this date or a later one.
spec fn has_line_from(lines: [Line], cow: Text, event: Event, day: Int) -> Bool {
  any line in lines {
    line.is_about(cow) and line.event == event and line.day >= day
  }
}

spec fn has_latest_on(lines: [Line], cow: Text, event: Event, day: Int) -> Bool {
  has_line_from(lines, cow, event, day) and not has_line_from(lines, cow, event, day + 1)
}

spec fn carries_a_calf(lines: [Line], cow: Text) -> Bool {
  any line in lines {
    line.is_about(cow)
      and line.event == :in_calf
      and not has_line_from(lines, cow, :calved, line.day + 1)
      and not has_line_from(lines, cow, :empty, line.day + 1)
  }
}

// She gets the first advice that applies.
pub proof fn advice_follows_the_rules(
  breeding: Breeding,
  lines: [Line],
  cow: Text,
  first_hour: Hour,
) {
  require breeding.diary == Diary.of(lines)

  spec advice = breeding.advice(cow, first_hour)
  spec began = start_of(first_hour)
  spec day = day_of(began, breeding.local)
  claim if not any line in lines { line.is_about(cow) } {
    advice is :not_in_diary
  } else if carries_a_calf(lines, cow) {
    advice is :in_calf
  } else if has_line_from(lines, cow, :calved, day - breeding.wait + 1) {
    advice is :waiting(calved) and has_latest_on(lines, cow, :calved, calved)
  } else if has_line_from(lines, cow, :served, day) {
    advice is :already_served(served) and has_latest_on(lines, cow, :served, served)
  } else if breeding.now >= began + 18h {
    advice == :too_late(began + 18h)
  } else if breeding.now >= began + 6h {
    advice == :inseminate_now(began + 18h)
  } else {
    advice == :inseminate_later(began + 6h, began + 18h)
  }
}

// The harm, stated without that order. If she's to be inseminated, then no line of hers is against
// it, whatever else the diary has.
pub proof fn no_line_is_against_inseminating(
  breeding: Breeding,
  lines: [Line],
  cow: Text,
  first_hour: Hour,
) {
  require breeding.diary == Diary.of(lines)
  require breeding.advice(cow, first_hour).is_to_inseminate()

  spec day = day_of(start_of(first_hour), breeding.local)
  claim any line in lines { line.is_about(cow) }
  claim breeding.now.ms() < (first_hour + 18) * 3_600_000
  claim every line in lines {
    if line.is_about(cow) {
      match line.event {
        :calved => day - line.day >= breeding.wait
        :served => line.day < day
        :in_calf => any end in lines {
          end.is_about(cow) and end.event is :calved | :empty and end.day > line.day
        }
        :empty => true
      }
    }
  }
}

// She's due exactly when today is 18 to 24 days after the later of her latest service and heat, and
// she's neither in calf nor waiting.
pub proof fn due_follows_the_rules(
  breeding: Breeding,
  lines: [Line],
  cow: Text,
  latest_heat: Hour?,
  since: Day,
) {
  require breeding.diary == Diary.of(lines)

  spec today = day_of(breeding.now, breeding.local)
  spec heat_day = latest_heat.map(hour => day_of(start_of(hour), breeding.local))
  spec is_later_of_the_two = (heat_day == since or has_line_from(lines, cow, :served, since))
    and not (heat_day is some(day) and day > since)
    and not has_line_from(lines, cow, :served, since + 1)
  claim (breeding.due(cow, latest_heat) is some(due) and due.since == since)
    == (is_later_of_the_two
      and 18 <= today - since <= 24
      and not carries_a_calf(lines, cow)
      and not has_line_from(lines, cow, :calved, today - breeding.wait + 1))
  claim if breeding.due(cow, latest_heat) is some(due) { due.days == today - due.since }
}
