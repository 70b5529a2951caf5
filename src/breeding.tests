import ./activity { hour_ms }
import ./collars { midnight }

// A heat that began at 02:00 UTC on 2027-01-07.
const first_hour: Hour = midnight / hour_ms + 2
const today: Day = 20_825

fn breeding_of(text: Str, now: Moment, wait: Wait = 50) -> Breeding {
  Breeding { diary: Diary.of(diary.parse(text, today)), wait, now, local: Zone.new_utc() }
}

test "the time to inseminate starts at 6 hours, and is over at 18" {
  began = start_of(first_hour)
  (from, until) = (began + 6h, began + 18h)
  (now, advice) = each(
    (began - 1h, Advice.inseminate_later(from, until)),
    (from - 1ms, Advice.inseminate_later(from, until)),
    (from, Advice.inseminate_now(until)),
    (until - 1ms, Advice.inseminate_now(until)),
    (until, Advice.too_late(until)),
  )

  expect breeding_of("2026-01-01 empty a", now).advice("a", first_hour) == advice
}

test "the first reason not to inseminate is given" {
  late = Advice.too_late(start_of(first_hour + 18))
  (text, advice) = each(
    ("2027-01-07 served b", Advice.not_in_diary),
    ("2027-01-07 served a\n2027-01-01 calved a\n2027-01-01 in-calf a", Advice.in_calf),
    ("2026-01-01 in-calf a\n2026-01-01 empty a\n2026-12-01 served a", Advice.in_calf),
    ("2026-01-01 in-calf a\n2026-01-02 empty a\n2026-01-03 in-calf a", Advice.in_calf),
    ("2026-01-01 in-calf a\n2026-01-02 empty a", late),
    ("2026-01-01 in-calf a\n2026-01-02 calved a", late),
    ("2026-11-19 calved a\n2025-11-19 calved a\n2027-01-07 served a", Advice.waiting(today - 49)),
    ("2026-11-18 calved a\n2027-01-07 served a", Advice.already_served(today)),
    ("2026-11-18 calved a\n2027-01-06 served a", late),
  )

  expect breeding_of(text, start_of(first_hour + 20)).advice("a", first_hour) == advice
}

test "with no wait, she's only waiting before the day that she calved" {
  breeding = breeding_of("2027-01-07 calved a", start_of(first_hour + 6), wait: 0)
  expect breeding.advice("a", first_hour) is :inseminate_now(_)
  expect breeding.advice("a", first_hour - 3) == :waiting(today)
}

test "she's due from 18 to 24 days after a service, or a heat" {
  days = each(0..30)
  now = start_of(first_hour + 24 * days) + each(-2h, 22h - 1ms)
  due = if 18 <= days <= 24 { some(Due { days, since: today }) } else { none }
  expect breeding_of("2027-01-07 served a", now).due("a", none) == due
  expect breeding_of("", now).due("a", first_hour) == due
  expect breeding_of("2027-01-07 served b", now).due("a", none) is none
}

test "she's due by the later of her service and her heat, unless in calf or waiting today" {
  (text, heat_days_ago, days) = each(
    ("2026-12-17 served a", 23, some(21)),
    ("2026-12-17 served a", 19, some(19)),
    ("2026-12-17 served a", 2, none),
    ("2026-12-17 served a", -2, none),
    ("2026-12-17 served a\n2027-01-06 served a", 21, none),
    ("2027-01-07 in-calf a", 21, none),
    ("2027-01-06 in-calf a\n2027-01-07 empty a", 21, some(21)),
    ("2026-11-19 calved a", 21, none),
    ("2026-11-18 calved a", 21, some(21)),
  )

  due = breeding_of(text, start_of(first_hour)).due("a", first_hour - 24 * heat_days_ago)
  expect due?.days == days
}
