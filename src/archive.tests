import time { Date }
import ./mailboxes { Sent }

// Returns the day that a message is filed under, if the mail reader proposes this one.
fn filed_day(date_header: Str, proposed: Date) -> Date? {
  sent = Sent { day: proposed, moment: proposed.start_of_day() }
  var archive = Archive.new()
  archive.add("inbox", [Message { place: "message 1", date_header, sent }])
  archive.in_order()[0].message.sent?.day
}

test "a time zone isn't taken for a missing year" {
  (header, year) = each(
    ("Wed, 3 Mar 10:00:00 GMT +0000", 2000),
    ("3 Mar 10:00 UTC -0100", 1900),
    ("3 Mar 10:00 0000", 2000),
    ("3 Mar 10:00 X +2000", 2000),
    ("3 Mar 10:00 X -2000", 2000),
  )

  expect filed_day(header, Date { year, month: 3, day: 3 }) is none
}

type Layout = standard | month_first | dashed | year_last | year_after_zone
type Part = day | month | year
type Year = Int where 1969 <= it <= 2068
type DayOfYear = Int where 0 <= it <= 364

fn header_of(date: Date, layout: Layout, is_year_short: Bool, missing: [Part]) -> Text {
  day = if missing.has(:day) { "" } else { "{date.day}" }
  month = if missing.has(:month) { "" } else { time.month_names[date.month - 1].first_bytes(3) }
  year = if missing.has(:year) { "" } else { "{date.year}" }
  short = if is_year_short { year.last_bytes(2) } else { year[..] }
  match layout {
    :standard => "Wed, {day} {month} {short} 10:00:00 +0000"
    :month_first => "{month} {day}, {year} 10:00 -2000"
    :dashed => "Wednesday, {day}-{month}-{short} 10:00:00 GMT"
    :year_last => "Wed {month} {day} 10:00:00 {year}"
    :year_after_zone => "Wed {month} {day} 10:00:00 EST {year}"
  }
}

test "a whole date is kept, and no other is, whatever the mail reader proposes" (
  year: Year,
  day_of_year: DayOfYear,
  layout: Layout,
  is_year_short: Bool,
) {
  date = Date { year, month: 1, day: 1 }.plus_days(day_of_year) else panic("that's in range")
  header = header_of(date, layout, is_year_short, [])
  expect filed_day(header, date) == date
  for other in [
    date.plus_days(1),
    date.plus_months(1),
    date.plus_months(12),
    date.plus_months(1200),
  ] {
    expect filed_day(header, other else panic("that's in range")) is none
  }
}

test "a missing day, month or year is never filled in, even by a right guess" (
  year: Year,
  day_of_year: DayOfYear,
  layout: Layout,
  is_year_short: Bool,
  missing: (Part, Part, Part),
) {
  date = Date { year, month: 1, day: 1 }.plus_days(day_of_year) else panic("that's in range")
  header = header_of(date, layout, is_year_short, [missing.0, missing.1, missing.2])
  expect filed_day(header, date) is none
  expect filed_day("", date) is none
}
