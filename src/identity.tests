import ./dates { WrittenDate }
import ./samples { mail }

fn contradicts_ann(writer: Str, date: Str) -> Bool {
  letter = Message { ..mail("Ann", 10, ""), sender: "Ann Hale <ann@example.org>" }
  Identity.of_quotation(Label { writer, date: WrittenDate(date) }, letter)
    .contradicts(Identity.of_message(letter))
}

test contradicts_ann {
  "", ""                               => false
  "Ann", "11 March 2004"               => false
  "Hale, Ann", "Tuesday"               => false
  "Annie [mailto:ANN@example.org]", "" => false
  "Ann", "10 March 2005"               => true
  "Bob Hale", ""                       => true
  "Ann Hale <niece@example.org>", ""   => true
}

test topic_of {
  "RE: Fwd: re:The Farm " => "the farm"
  "Recipe: soup"          => "recipe: soup"
}

type Order = Int where 0 <= it < 6
type NearNewYear = Int where -3 <= it <= 70  // This reaches past the end of February.

table Era     | year: Int {
  no_leap_day | 1900
  millennium  | 2000
  leap_year   | 2004
  year_after  | 2005
}

data Written { era: Era, day: NearNewYear, order: Order, has_century: Bool }

fn Written.date(self) -> time.Date {
  time.Date.of(@era.year, 1, 1)?.plus_days(@day) else panic("that's in range")
}

fn spellings(date: time.Date, has_century: Bool) -> List<Text> {
  year = if has_century { "{date.year}" } else { (date.year % 100).zero_pad(2) }
  ["d/m/y", "m/d/y", "y/m/d", "y/d/m", "d/y/m", "m/y/d"].map(order => {
    order.replace("d", date.day.zero_pad(2)).replace("m", date.month.zero_pad(2)).replace("y", year)
  })
}

fn Written.text(self) -> Text { spellings(@date(), @has_century)[@order] }

// Lists the days of five centuries that someone could write in this way.
fn Written.meanings(self) -> List<time.Date> {
  text = @text()

  // Everyone reads 2004/03/04 in the same way.
  if time.Date.parse(text.replace("/", "-")) is some(certain) { return [certain] }

  numbers = text.split('/').filter_map(digits => digits.to_int())
  var days = List<time.Date>()
  for year in 1700..2200 {
    if not numbers.has(if @has_century { year } else { year % 100 }) { continue }
    for month in numbers {
      days.append(numbers.filter_map(day => time.Date.of(year, month, day)))
    }
  }

  days.filter(day => spellings(day, @has_century).has(text))
}

fn are_apart(days: [time.Date], others: [time.Date]) -> Bool {
  days.all(day => others.all(other => time.days_between(day, other).abs() > 1))
}

fn dates_differ(first: Str, second: Str) -> Bool {
  carrier = mail("Ann", 10, "")
  Identity.of_quotation(Label { date: WrittenDate(first) }, carrier)
    .contradicts(Identity.of_quotation(Label { date: WrittenDate(second) }, carrier))
}

test dates_differ {
  "12/31/99", "1/1/00"                      => false
  "2/28/00", "3/1/00"                       => false
  "2/28/00", "1 March 2000"                 => true
  "3/4/04", "5 March 1804"                  => false
  "3/4/09", "9 March 2004"                  => true
  "10:32 AM 12/25/08 -0500", "3 March 2004" => true
  "Thu, 25.12.08.", "3 Mar 04"              => true
  "3/4/04", "3-Mar-04"                      => false
  "12/25/08", ""                            => false
  "12/25/08", "March 3"                     => false
  "13/14/2008", "3 March 2004"              => false
  "25 Dec 08", "3 March 2004"               => false
  "March 3 at 10.12.15", "3 March 2004"     => false
}

test "a message's own date may be the uncertain one" {
  letter = Message {
    ..mail("Ann", 10, ""),
    sent: none,
    date_header: each("3/10/04 10:00", "10 Mar 2004"),
  }

  (date, differs) = each(("10/3/04", false), ("12/25/08", true))
  expect Identity.of_quotation(Label { date: WrittenDate(date) }, letter)
      .contradicts(Identity.of_message(letter))
    == differs
}

type Shift = Int where -2 <= it <= 2

test "three numbers say that the day differs just if no meaning is within a day of the other's" (
  first: Written,
  other: Written,
  shift: Shift?,
) {
  second = Written {
    ..other,
    day: shift.map(days => NearNewYear.of(first.day + days) else first.day) else other.day,
  }

  text = first.text().replace("/", each("/", "-", ".")) + each("", " 10:00 AM")
  expect dates_differ(text, second.text()) == are_apart(first.meanings(), second.meanings())

  certain = "{second.date()}"
  expect dates_differ(text, certain) == are_apart(first.meanings(), [second.date()])
  expect dates_differ(certain, text) == dates_differ(text, certain)
}
