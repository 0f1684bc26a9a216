// Decides which letters the command line asks for.
import ./dates
import ./mailboxes { Message }
import ./transcript { Voice }

pub data Years { first: Int, last: Int } where first <= last

pub Years is Shown {
  fn text(self) -> Text { "{@first.zero_pad(4)}-{@last.zero_pad(4)}" }
}

pub Years is FromText {
  misfit = "must be a year such as 2004, or a range such as 2004-2006"

  fn read(text: Str) -> Years? {
    (from, to) = text.cut('-')
    first = try year_of(from)
    last = try year_of(to else from)
    if first <= last { Years { first, last } } else { none }
  }
}

fn year_of(digits: Str) -> Int? {
  if digits.size == 4 { Int(try digits.to_u64()) } else { none }
}

pub data Choice { years: Years? = none }

pub fn Choice.is_everything(self) -> Bool { @years is none }

// `message` is the one that the letter is, or is rescued from.
pub fn Choice.has(self, letter: Voice, message: Message) -> Bool {
  claim if @is_everything() { result }

  @years is not some(years) or years.has(letter, message)
}

fn Years.has(self, letter: Voice, message: Message) -> Bool {
  own_day = if letter.level > 0 { dates.written_in(letter.label.date) } else { none }
  day = own_day else message.sent?.day else return true
  @first <= day.year <= @last
}
