// Compares what's known about a quotation with what's known about a letter, apart from their words.
import time { Date }
import unicode
import ./dates { Reading }
import ./introductions { Label }
import ./mailboxes { Message }
import ./writers { Writer }

pub type Identity {
  writer: Writer,
  date: Dating,
  pub readonly topic: Text,  // the subject, without "Re:"
}

pub fn Identity.of_message(message: Message) -> Identity {
  Identity {
    writer: Writer(message.sender),
    date: Dating(message.date_header, message.sent?.day),
    topic: topic_of(message.subject),
  }
}

// A quotation shares the topic of the message that it's in, unless it has its own subject.
pub fn Identity.of_quotation(label: Label, carrier: Message) -> Identity {
  Identity {
    writer: Writer(label.writer, label.is_writer_set_off),
    date: Dating(label.date.text, label.date.day),
    topic: topic_of(if label.subject.is_empty() { carrier.subject } else { label.subject }),
  }
}

fn topic_of(subject: Str) -> Text {
  folded = unicode.lower(subject)
  var rest = folded.trim()
  while rest.cut(':') is ("re" | "fw" | "fwd", some(after)) { rest = after.trim() }
  rest
}

pub fn Identity.day(self) -> Date? {
  if @date.meaning is :certain(day) { day } else { none }
}

// Says whether these can't be the same letter, because of who wrote them or when.
pub fn Identity.contradicts(self, other: Identity) -> Bool {
  @date.contradicts(other.date) or @writer.contradicts(other.writer)
}

pub fn Identity.tells_more_than(self, other: Identity) -> Bool {
  @date.tells_more_than(other.date) or @writer.tells_more_than(other.writer)
}

// A date from a Date header or an introduction, and the days that it could mean.
type Dating { text: Text, meaning: Meaning }

type Meaning =
  | certain(Date)
  | numeric(List<Reading>)  // 3/4/05
  | named(List<Reading>)    // 3 Mar 04
  | unknown                 // March 3, or no date at all

fn Dating.new(text: Str, certain: Date?) -> Dating {
  if certain is some(day) { return Dating { text, meaning: :certain(day) } }
  numeric = dates.numeric_readings(text)
  named = dates.named_readings(text)
  if not numeric.is_empty() { return Dating { text, meaning: :numeric(numeric + named) } }
  Dating { text, meaning: if named.is_empty() { :unknown } else { :named(named) } }
}

// A quotation's date is in the quoter's time zone, so it may be a day off.
fn Dating.contradicts(self, other: Dating) -> Bool {
  match (@meaning, other.meaning) {
    (:certain(day), :certain(other_day)) => time.days_between(day, other_day).abs() > 1
    (:numeric(readings), _) => not readings.any(reading => other.may_be_near(reading))
    (_, :numeric(readings)) => not readings.any(reading => @may_be_near(reading))
    else => false
  }
}

fn Dating.may_be_near(self, reading: Reading) -> Bool {
  match @meaning {
    :certain(day) => reading.is_within_a_day(Reading.of_day(day))
    :numeric(readings) | :named(readings) => readings.any(own => reading.is_within_a_day(own))
    :unknown => true
  }
}

fn Dating.tells_more_than(self, other: Dating) -> Bool {
  if other.meaning is :certain(_) { return @contradicts(other) }
  not @text.is_empty() and @text != other.text
}
