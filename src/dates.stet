// Knows what dates look like. Each of its readers is as strict as its job calls for:
// - `leading_word_count` only finds where a date ends and a name begins, so any number will do.
// - `written_in` dates a rescued letter, so it guesses at nothing.
// - `is_in_header` confirms a message's date. The standard for mail gives a short year its century.
// - The readings can only tell two letters apart, so they include every guess.
import time { Date }
import ./lines { has_digit }

type Token =
  | day(Int)
  | month(Int)
  | year(Int)
  | year_first(Int, Int, Int)  // 2004-03-14
  | year_last(Int, Int, Int)   // 3/14/2004 or 14/3/2004
  | other

const separators = ascii_set(" \t,")
const numeric_separators = ascii_set("/-.")

pub const weekday_names = [
  "Monday", "Tuesday", "Wednesday", "Thursday", "Friday", "Saturday", "Sunday",
]

// A full stop counts toward the three characters, so "Mo." is one and "Mo" isn't.
fn names_a_weekday(word: Str) -> Bool {
  word.size >= 3 and weekday_names.any(name => is_start_of(name, word.trim_suffix(".")))
}

fn month_named(word: Str) -> Int? {
  letters = word.trim_suffix(".")
  if letters.size < 3 { return none }
  1 + try time.month_names.find_where(name => is_start_of(name, letters))
}

fn is_start_of(name: Str, letters: Str) -> Bool {
  name.first_bytes(letters.size).equals_no_case_ascii(letters)
}

const time_words = [
  "at", "am", "pm", "a.m.", "p.m.", "gmt", "utc", "est", "edt", "cst", "cdt", "mst", "mdt", "pst",
  "pdt", "bst", "eastern", "central", "mountain", "pacific", "standard", "daylight", "time",
]

// Counts the words at the start that belong to a date. May, Jan and Sun are also people's names.
pub fn leading_word_count(words: [Str]) -> Size {
  var has_month = false
  for at, spelled in words {
    word = spelled.trim_suffix(",").lower_ascii()
    is_weekday = at == 0 and names_a_weekday(word)
    is_month = not has_month and month_named(word) is not none and is_by_a_number(words, at)
    is_time = time_words.has(word) or (at > 0 and is_zone(spelled, after: words[at - 1]))
    if not (is_weekday or is_month or is_number(word) or is_time) { return at }
    has_month = has_month or is_month or word.has('/')
  }

  words.size
}

fn is_number(word: Str) -> Bool { has_digit(word.first_bytes(2)) and not word.has('@') }

// A word such as "CET," or "(PST)," has the comma that ends the date.
fn is_zone(word: Str, after: Str) -> Bool {
  word.ends_with(",")
    and not after.ends_with(",")
    and word.is_ascii()
    and word == word.upper_ascii()
}

const not_in_a_day = ascii_set(",:-")

// A month has its day just before it, or a day or a year just after it.
fn is_by_a_number(words: [Str], at: Size) -> Bool {
  before = words.get(at - 1) else ""
  (is_number(before) and before.size <= 4 and before.find_in(not_in_a_day) is none)
    or is_number(words.get(at + 1) else "")
}

// Finds 2004 or 3/1/04. This only shows that a mail program wrote the date, so unlike
// `written_in`, it accepts a year that has no century.
pub fn has_year(date: Str) -> Bool {
  date.words().any(word => {
    number = word.trim_suffix(",")
    (number.size == 4 and number.to_u64() is not none)
      or (has_digit(number) and number.split_in(numeric_separators).size == 3)
  })
}

// The date in an introduction, as it's written, and its day if that's certain.
pub type WrittenDate { pub readonly text: Text, pub readonly day: Date? }
  claim @day == written_in(@text)

pub fn WrittenDate.new(text: Str) -> WrittenDate { WrittenDate { text, day: written_in(text) } }

pub fn WrittenDate.is_empty(self) -> Bool { @text.is_empty() }

pub fn WrittenDate.has_time(self) -> Bool { @text.has(':') }

// Returns none unless the text has a day, a month and a four-digit year with only one reading.
pub fn written_in(text: Str) -> Date? {
  tokens = text.split_in(separators).filter(word => not word.is_empty()).map(word => token(word))
  first_date(tokens)
}

// Says whether a Date header spells out this day, month and year. The year is next after the other
// two, or else has all four digits and follows the time, as in "Wed Mar 3 10:00:00 EST 2004".
pub fn is_in_header(header: Str, date: Date) -> Bool {
  words = header.split_in(separators).flat_map(word => header_words(word))
  any at in 0..words.size - 2 {
    (is_day_and_month(words[at], words[at + 1], date)
        or is_day_and_month(words[at + 1], words[at], date))
      and (is_short_year(words[at + 2], date) or words[at + 2..].first_items(3).has("{date.year}"))
  }
}

// Splits 03-Mar-04 into three words, but leaves a time zone's sign on it.
fn header_words(word: Str) -> List<Str> {
  if word.is_empty() { return [] }
  parts = word.split('-').list()
  if parts.size == 3 { parts } else { [word] }
}

fn is_day_and_month(day: Str, month: Str, date: Date) -> Bool {
  number_token(day) == :day(date.day) and month_named(month) == date.month
}

fn is_short_year(word: Str, date: Date) -> Bool {
  1969 <= date.year <= 2068 and word == (date.year % 100).zero_pad(2)
}

fn token(word: Str) -> Token {
  if month_named(word) is some(month) { return :month(month) }
  digits =
    word.trim_suffix(".").trim_suffix("st").trim_suffix("nd").trim_suffix("rd").trim_suffix("th")
  parts = digits.split_in(numeric_separators).map(part => number_token(part))
  match parts {
    [only] => only
    [:year(year), :day(month), :day(day)] => :year_first(year, month, day)
    [:day(first), :day(second), :year(year)] => :year_last(first, second, year)
    else => :other
  }
}

fn number_token(digits: Str) -> Token {
  number = digits.parse_digits(10) else return :other
  if digits.size <= 2 { return :day(Int(number)) }
  if digits.size == 4 and number >= 1000 { :year(Int(number)) } else { :other }
}

// Says whether the tokens that begin at `at` can be read as this date, by anyone's custom.
spec fn reads_as(tokens: [Token], at: Int, date: Date) -> Bool {
  year = date.year
  month = date.month
  day = date.day
  tokens.get(at) == :year_first(year, month, day)
    or tokens.get(at) == :year_last(month, day, year)
    or tokens.get(at) == :year_last(day, month, year)
    or (tokens.get(at + 2) == :year(year)
      and ((tokens.get(at) == :day(day) and tokens.get(at + 1) == :month(month))
        or (tokens.get(at) == :month(month) and tokens.get(at + 1) == :day(day))))
}

fn first_date(tokens: [Token]) -> Date? {
  // **No date is invented.** Its day, month and year all stand together in the text, they can't be
  // read as another date, and its month isn't between two numbers that could each be the day.
  claim if result is some(date) {
    any at in 0..tokens.size {
      reads_as(tokens, at, date)
        and (every other: Date {
          if reads_as(tokens, at, other) { other == date }
        })
        and not (tokens[at] is :month(_) and tokens.get(at - 1) is some(:day(_)))
    }
  }

  for at in 0..tokens.size {
    // "3 Mar 04 2130" has a short year and a time, and isn't 4 March 2130.
    if tokens[at] is :month(_) and tokens.get(at - 1) is some(:day(_)) { continue }
    if date_at(tokens, at) is some(date) { return date }
  }

  none
}

fn date_at(tokens: [Token], at: Size) -> Date? {
  require at < tokens.size
  claim if result is some(date) { reads_as(tokens, at, date) }

  // Nobody could read it as another day, as they could 3/4/2004.
  claim if result is some(date) {
    every other: Date {
      if reads_as(tokens, at, other) { other == date }
    }
  }

  // A date is refused only if it has no reading, or two.
  claim if result is none {
    every date: Date {
      if reads_as(tokens, at, date) {
        date.day <= 12 and date.day != date.month and tokens[at] is :year_last(_, _, _)
      }
    }
  }

  match (tokens[at], tokens.get(at + 1) else :other, tokens.get(at + 2) else :other) {
    (:day(day), :month(month), :year(year))
      | (:month(month), :day(day), :year(year))
      | (:year_first(year, month, day), _, _) => Date.of(year, month, day)
    (:year_last(first, second, year), _, _) if first == second or max(first, second) > 12 =>
      Date.of(year, min(first, second), max(first, second))
    else => none
  }
}

// One day that an uncertain date could mean. A year under 100 may be in any century.
pub type Reading { year: Int, month: Int, day: Int }

pub fn Reading.of_day(date: Date) -> Reading {
  Reading { year: date.year, month: date.month, day: date.day }
}

// Lists what a date of three numbers, such as 3/4/05, could mean. Beside a month's name, three
// numbers are a time.
pub fn numeric_readings(text: Str) -> List<Reading> {
  words = text.split_in(separators)
  if words.any(word => month_named(word) is not none) { return [] }
  words.flat_map(word => in_any_order(word.trim_suffix(".").split_in(numeric_separators)))
}

// Lists what a date with a month's name, such as 3 Mar 04, could mean.
pub fn named_readings(text: Str) -> List<Reading> {
  words = text.split_in(separators).flat_map(word => header_words(word))
  var readings = List<Reading>()
  for at in 0..words.size - 2 {
    parts = words[at..at + 3]
    if parts.any(word => month_named(word) is not none) { readings.append(in_any_order(parts)) }
  }

  readings
}

const orders = [(0, 1, 2), (0, 2, 1), (1, 0, 2), (1, 2, 0), (2, 0, 1), (2, 1, 0)]

fn in_any_order(parts: [Str]) -> List<Reading> {
  if parts.size != 3 { return [] }
  orders.filter_map(((year, month, day)) => reading_of(parts[year], parts[month], parts[day]))
}

fn reading_of(year_word: Str, month_word: Str, day_word: Str) -> Reading? {
  year = match number_token(year_word) {
    :year(whole) => whole
    :day(short) if year_word.size == 2 => short
    else => return none
  }

  :day(month) | :month(month) = token(month_word) else return none
  :day(day) = token(day_word) else return none
  reading = Reading { year, month, day }
  if reading.days().is_empty() { none } else { reading }
}

// These two centuries stand for all, since only one begins with a leap year.
fn Reading.days(self) -> List<Date> {
  years: List<Int> = if @year < 100 { [1900 + @year, 2000 + @year] } else { [@year] }
  years.filter_map(year => Date.of(year, @month, @day))
}

fn Reading.may_be(self, date: Date) -> Bool {
  @day == date.day and @month == date.month and (@year == date.year or @year == date.year % 100)
}

pub fn Reading.is_within_a_day(self, other: Reading) -> Bool {
  // Most pairs are told apart here, which is much quicker than using the calendar.
  if (@year - other.year).floor_mod(100) is 2..=98 { return false }

  // If either gives its century, that's the one to look in.
  if other.year > @year { return other.is_within_a_day(self) }
  @days().any(date => {
    any shift in -1..=1 { date.plus_days(shift) is some(near) and other.may_be(near) }
  })
}
