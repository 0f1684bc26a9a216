// Compares what's known about a quotation with what's known about a letter, apart from their words.
import time
import unicode
import ./dates { Reading }
import ./introductions { Label }
import ./mailboxes { Message }
import ./writers { Writer }

pub type Identity {
  writer: Writer,
  pub readonly day: time.Date?,
  date_as_written: Text,
  readings: List<Reading>,     // the days that the date could mean, if it has all three parts
  is_uncertain_numbers: Bool,  // The date is like 3/4/05.
  pub readonly topic: Text,    // the subject, without "Re:"
}

pub fn Identity.of_message(message: Message) -> Identity {
  identity(Writer(message.sender), message.sent?.day, message.date_header, message.subject)
}

// A quotation shares the topic of the message that it's in, unless it has its own subject.
pub fn Identity.of_quotation(label: Label, carrier: Message) -> Identity {
  subject = if label.subject.is_empty() { carrier.subject } else { label.subject }
  writer = Writer(label.writer, label.is_writer_set_off)
  identity(writer, dates.written_in(label.date), label.date, subject)
}

fn identity(take writer: Writer, day: time.Date?, date_as_written: Str, subject: Str) -> Identity {
  numeric: List<Reading> = if day is none { dates.numeric_readings(date_as_written) } else { [] }
  Identity {
    writer,
    day,
    date_as_written,
    is_uncertain_numbers: not numeric.is_empty(),
    readings: match day {
      some(certain) => [Reading.of_day(certain)]
      none => numeric + dates.named_readings(date_as_written)
    },
    topic: topic_of(subject),
  }
}

fn topic_of(subject: Str) -> Text {
  folded = unicode.lower(subject)
  var rest = folded.trim()
  while rest.cut(':') is ("re" | "fw" | "fwd", some(after)) { rest = after.trim() }
  rest
}

// Says whether these can't be the same letter, because of who wrote them or when.
pub fn Identity.contradicts(self, other: Identity) -> Bool {
  @is_another_day(other) or @writer.contradicts(other.writer)
}

// A quotation's date is in the quoter's time zone, so it may be a day off.
fn Identity.is_another_day(self, other: Identity) -> Bool {
  if @day is some(day) and other.day is some(other_day) {
    return time.days_between(day, other_day).abs() > 1
  }

  (@is_uncertain_numbers or other.is_uncertain_numbers)
    and not (@readings.is_empty() or other.readings.is_empty())
    and not @readings.any(own => other.readings.any(reading => reading.is_within_a_day(own)))
}

pub fn Identity.tells_more_than(self, other: Identity) -> Bool {
  @adds_a_date(other) or @writer.tells_more_than(other.writer)
}

fn Identity.adds_a_date(self, other: Identity) -> Bool {
  if other.day is not none { return @is_another_day(other) }
  not @date_as_written.is_empty() and @date_as_written != other.date_as_written
}
