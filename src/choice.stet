// Decides which letters the command line asks for, and what it calls the people in their headings.
import ./addresses
import ./family { Family }
import ./mailboxes { Message }
import ./transcript { Voice }

pub data Years { first: Int, last: Int } where first <= last

pub Years is Shown {
  fn text(self) -> Text { "{@first.zero_pad(4)}-{@last.zero_pad(4)}" }
}

pub Years is FromText {
  misfit = "must be a year such as 2004, or a range such as 2004-2006"

  fn read(text: Str) -> Years? {
    (from, to) = text.cut('-')
    first = try year_of(from)
    last = try year_of(to else from)
    if first <= last { Years { first, last } } else { none }
  }
}

fn year_of(digits: Str) -> Int? {
  if digits.size == 4 { Int(try digits.to_u64()) } else { none }
}

pub data MinWords { count: Size } where count >= 1

pub MinWords is Shown {
  fn text(self) -> Text { "{@count}" }
}

pub MinWords is FromText {
  misfit = "must be a whole number, 1 or more"

  fn read(text: Str) -> MinWords? {
    // No letter has as many words as the largest Size, so any larger number means the same.
    count = try text.bytes.parse_size_clamped()
    if count >= 1 { MinWords { count } } else { none }
  }
}

pub data Choice { family: Family? = none, years: Years? = none, min_words: MinWords? = none }

pub fn Choice.is_everything(self) -> Bool {
  @family is none and @years is none and @min_words is none
}

// `message` is the one that the letter is, or is rescued from.
pub fn Choice.has_people_and_year(self, letter: Voice, message: Message) -> Bool {
  claim if @family is none and @years is none { result }

  (@family is not some(family) or is_family_mail(family, letter, message))
    and (@years is not some(years) or years.has(letter, message))
}

fn is_family_mail(family: Family, letter: Voice, message: Message) -> Bool {
  if letter.level > 0
      and family.has_any(addresses.senders(letter.label.writer))
      and family.has_any(addresses.recipients(letter.label.recipients)) {
    return true
  }

  recipients = addresses.recipients(message.recipients, message.names_with_commas)
  family.has_any(addresses.senders(message.sender))
    and (recipients.is_empty() or family.has_any(recipients))
}

fn Years.has(self, letter: Voice, message: Message) -> Bool {
  own_day = if letter.level > 0 { letter.label.date.day } else { none }
  day = own_day else message.sent?.day else return true
  @first <= day.year <= @last
}

pub fn Choice.named_sender(self, heading: Str) -> Text {
  claim if @family is none { result == heading }

  family = @family else return heading
  family.renamed(heading, addresses.senders(heading))
}

pub fn Choice.named_recipients(self, heading: Str, names_with_commas: [Text] = []) -> Text {
  family = @family else return heading
  family.renamed(heading, addresses.recipients(heading, names_with_commas))
}
