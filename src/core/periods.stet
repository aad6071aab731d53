// How long a statement of origin may run for.
import time { Date }

// Both dates are included, and the last has to be before the first's anniversary. That's compared
// as a tuple, since it needn't be a Date: nothing comes between a missing 29 February and 1 March.
pub fn is_allowed(from: Date, until: Date) -> Bool {
  claim result == (from <= until and is_before_anniversary(until, from))

  // No statement covers more than a leap year's 366 days.
  claim if result { 0 <= until.day_number() - from.day_number() < 366 }

  from <= until and (until.year, until.month, until.day) < (from.year + 1, from.month, from.day)
}

spec fn is_before_anniversary(date: Date, from: Date) -> Bool {
  month_and_day = if from.month == 2 and from.day == 29 { 301 } else { from.month * 100 + from.day }
  date.year * 10_000 + date.month * 100 + date.day < (from.year + 1) * 10_000 + month_and_day
}

fn allows(from: Str, until: Str) -> Bool {
  is_allowed(Date.parse(from) else panic("no date"), Date.parse(until) else panic("no date"))
}

test "a period runs from one day to just under a year" {
  for (from, last, too_late) in [
    ("2027-04-01", "2028-03-31", "2028-04-01"),
    ("2027-01-01", "2027-12-31", "2028-01-01"),
    ("2027-02-28", "2028-02-27", "2028-02-28"),
    ("2027-03-01", "2028-02-29", "2028-03-01"),
    ("2028-02-29", "2029-02-28", "2029-03-01"),
    ("0000-01-01", "0000-12-31", "9999-01-01"),
  ] {
    expect allows(from, from) and allows(from, last)
    expect not allows(from, too_late) and not allows(last, from)
  }

  expect allows("9999-06-01", "9999-12-31")
}
