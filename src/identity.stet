// Compares what's known about a quotation with what's known about a letter, apart from their words.
import time
import unicode
import ./dates { Reading }
import ./introductions { Label }
import ./mailboxes { Message }

pub type Identity {
  address: Text,  // This and the name are empty if they're unknown.
  name: List<Text>,
  may_be_nickname: Bool = false,  // The name looks like one from an address book.
  pub readonly day: time.Date?,
  date_as_written: Text,
  readings: List<Reading>,     // the days that the date could mean, if it has all three parts
  is_uncertain_numbers: Bool,  // The date is like 3/4/05.
  pub readonly topic: Text,    // the subject, without "Re:"
}

pub fn Identity.of_message(message: Message) -> Identity {
  identity(message.sender, message.sent?.day, message.date_header, message.subject)
}

// A quotation shares the topic of the message that it's in, unless it has its own subject.
pub fn Identity.of_quotation(label: Label, carrier: Message) -> Identity {
  subject = if label.subject.is_empty() { carrier.subject } else { label.subject }
  Identity {
    ..identity(label.writer, dates.written_in(label.date), label.date, subject),
    may_be_nickname: label.is_writer_set_off and is_short_name_and_address(label.writer),
  }
}

const most_nickname_words = 3
const word_ends = ascii_set(" \t<>[]")

fn is_short_name_and_address(writer: Str) -> Bool {
  words = writer.split_in(word_ends).filter(word => not word.is_empty() and word != "mailto:")
  address = words.find_where(word => word.has('@')) else return false
  address <= most_nickname_words and words[address..].all(word => word.has('@'))
}

const address_ends = ascii_set(" <>[]():\"',")

fn identity(writer: Str, day: time.Date?, date_as_written: Str, subject: Str) -> Identity {
  folded = unicode.lower(writer)
  parts = folded.split_in(address_ends).filter(part => not part.is_empty() and part != "mailto")
  numeric: List<Reading> = if day is none { dates.numeric_readings(date_as_written) } else { [] }
  Identity {
    address: parts.last_where(part => part.has('@')) else "",
    name: parts.filter(part => not part.has('@')).map(part => copy part),
    day,
    date_as_written,
    is_uncertain_numbers: not numeric.is_empty(),
    readings: match day {
      some(certain) => [Reading.of_day(certain)]
      none => numeric + dates.named_readings(date_as_written)
    },
    topic: topic_of(subject),
  }
}

fn topic_of(subject: Str) -> Text {
  folded = unicode.lower(subject)
  var rest = folded.trim()
  while rest.cut(':') is ("re" | "fw" | "fwd", some(after)) { rest = after.trim() }
  rest
}

// Says whether these can't be the same letter, because of who wrote them or when.
pub fn Identity.contradicts(self, other: Identity) -> Bool {
  if @is_another_day(other) { return true }
  if not @address.is_empty() and not other.address.is_empty() { return @address != other.address }

  // A family shares its surname, so one name has to have all of the other.
  not (@name.all(word => other.name.has(word)) or other.name.all(word => @name.has(word)))
}

// A quotation's date is in the quoter's time zone, so it may be a day off.
fn Identity.is_another_day(self, other: Identity) -> Bool {
  if @day is some(day) and other.day is some(other_day) {
    return time.days_between(day, other_day).abs() > 1
  }

  (@is_uncertain_numbers or other.is_uncertain_numbers)
    and not (@readings.is_empty() or other.readings.is_empty())
    and not @readings.any(own => other.readings.any(reading => reading.is_within_a_day(own)))
}

pub fn Identity.tells_more_than(self, other: Identity) -> Bool {
  @adds_a_date(other) or (@has_writer() and not other.has_writer()) or @adds_to_the_name(other)
}

fn Identity.adds_a_date(self, other: Identity) -> Bool {
  if other.day is not none { return @is_another_day(other) }
  not @date_as_written.is_empty() and @date_as_written != other.date_as_written
}

// In "Thanks Mom wrote:", a word of the name may be the sender's own. In "Dad wrote:" none can be.
fn Identity.adds_to_the_name(self, other: Identity) -> Bool {
  if @may_be_nickname and @address == other.address { return false }
  (@name.size > 1 or not @address.is_empty()) and @name.any(word => not other.name.has(word))
}

fn Identity.has_writer(self) -> Bool { not (@address.is_empty() and @name.is_empty()) }
