fn reading(text: Str) -> Text {
  if written_in(text) is some(date) { "{date}" } else { "none" }
}

test reading {
  "Wed, Mar 3, 2004 at 10:32 AM"       => "2004-03-03"
  "Wednesday, March 03, 2004 10:32 PM" => "2004-03-03"
  "3rd Sept. 2004"                     => "2004-09-03"
  "Sun, 1 August 2004 23:00:00 -0500"  => "2004-08-01"
  "2004-03-04 10:32"                   => "2004-03-04"
  "10:32 AM 3/14/2004 -0500"           => "2004-03-14"
  "14.03.2004"                         => "2004-03-14"
  "4/4/2004"                           => "2004-04-04"
  "29 Feb 2004"                        => "2004-02-29"
  "29 Feb 2005"                        => "none"
  "3/4/2004"                           => "none"
  "3/14/04"                            => "none"
  "3 Mar 04"                           => "none"
  "3 Mar 04 2130"                      => "none"
  "13/14/2004"                         => "none"
  "Tuesday"                            => "none"
  "March 3"                            => "none"
  "3 March at 1930"                    => "none"
  "March 2004 at 3 PM"                 => "none"
  ""                                   => "none"
}

type Layout = day_first | month_first | day_first_digits | month_first_digits | year_first_digits
type Part = day | month | year | century
type Year = Int where 1900 <= it <= 2100
type DayOfYear = Int where 0 <= it <= 364

table TimeOfDay | text: Str {
  unstated      | ""
  morning       | " at 9:05 AM"
  hour          | " at 3 PM"
  zoned         | " 23:00:00 +1000"
}

test "a date is read as it's written, and not at all if a part is missing" (
  year: Year,
  day_of_year: DayOfYear,
  layout: Layout,
  time_of_day: TimeOfDay,
  missing: Part?,
) {
  date = Date { year, month: 1, day: 1 }.plus_days(day_of_year) else panic("that's in range")
  day = if missing == :day { "" } else { "{date.day}" }
  month = if missing == :month { "" } else { "{date.month}" }
  name = if missing == :month { "" } else { time.month_names[date.month - 1] }
  digits = match missing {
    some(:year) => ""
    some(:century) => (year % 100).zero_pad(2)
    else => "{year}"
  }

  text = match layout {
    :day_first => "Wed, {day} {name} {digits}"
    :month_first => "{name} {day}, {digits}"
    :day_first_digits => "{day}.{month}.{digits}"
    :month_first_digits => "{month}/{day}/{digits}"
    :year_first_digits => "{digits}-{month}-{day}"
  }

  has_two_readings =
    layout is :day_first_digits | :month_first_digits and date.day <= 12 and date.day != date.month
  expected: Date? = if missing is none and not has_two_readings { date } else { none }
  expect written_in(text + time_of_day.text) == expected
}
