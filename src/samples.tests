// Builds messages and manuscripts for the tests.
import time
import ./archive { Archive, Filed }
import ./choice { Choice, MinWords, Years }
import ./family { Family }
import ./letters
import ./mailboxes { Message, Sent }
import ./manuscript

// A message that was sent at noon on a day in March.
pub fn mail(sender: Str, day: Int, body: Str, subject: Str = "News", year: Int = 2004) -> Message {
  date = time.Date.of(year, 3, day) else panic("March has no such day")
  Message {
    place: "message {day}",
    sender: "{sender} <{sender.lower_ascii()}@example.org>",
    subject,
    date_header: "{day} Mar {year} 12:00:00 +0000",
    sent: Sent { day: date, moment: date.start_of_day() + 12h },
    body,
  }
}

pub fn quoted(text: Str) -> Text { text.lines().map(line => "> {line}").join("\n") }

// Leaves out the margins, and has a space on each side of every word.
pub fn plain_words(text: Str) -> Text {
  " {text.words().filter(word => word != ">" and word != "+").join(" ")} "
}

pub fn archive_of(messages: List<Message>) -> List<Filed> {
  var archive = Archive.new()
  archive.add("inbox", messages)
  archive.in_order()
}

pub fn in_year(year: Int) -> Choice { Choice { years: Years { first: year, last: year } } }

pub fn of_family(list: Str) -> Choice { Choice { family: Family.read(list) } }

pub fn with_min_words(count: Size) -> Choice { Choice { min_words: MinWords { count } } }

pub fn manuscript_of(messages: List<Message>, choice: Choice = Choice {}) -> Text {
  manuscript.typeset(letters.untangle(archive_of(messages), choice))
}

// One letter as it's printed, with its note on one line.
pub data Printed { title: Text, heading: Text, body: Text, note: Text }

pub fn printed(messages: List<Message>, choice: Choice = Choice {}) -> List<Printed> {
  text = manuscript_of(messages, choice)
  sections = text.split_text("\n{"=".repeat(72)}\n")
  sections.filter(section => section.starts_with("Letter ")).map(section => {
    (heading, some(rest)) = section.cut_text("\n\n") else panic("a letter has a heading")
    (body, some(note)) = rest.cut_last_text("\n\n") else panic("a letter has a note")
    Printed { title: heading.cut('\n').0, heading, body, note: note.trim().replace("\n", " ") }
  })
}

pub fn bodies(messages: List<Message>) -> List<Text> {
  printed(messages).map(letter => letter.body)
}

// Mom's letter about the farm, which many tests reply to.
pub const sold = "We sold the farm on Tuesday to a young couple from Ohio."
pub const piano = "Do you want the piano? It has not been tuned since you left."
pub const farm = "{sold}\n\n{piano}"
pub const margaret = "Margaret Hale <mom@example.org>"
pub const margaret_wrote = "On Wed, Mar 3, 2004 at 10:00 AM, {margaret} wrote:"

pub fn farm_letter() -> Message {
  Message { ..mail("Mom", 3, farm), sender: margaret, id: "<1@x>" }
}

pub const packing = "Tell me which weekend you can come and help us pack the china."
pub const iphone = "Sent from my iPhone"

// Sentences for generated mail, which are told apart by their numbers.
pub fn question(number: Int) -> Text {
  "Did you see crow{number} sit on fence{number} by the barn{number} at dusk?"
}

pub fn story(number: Int) -> Text {
  "We took cart{number} down to mill{number} and came back with flour{number} today."
}

pub fn short_answer(number: Int) -> Text { "Only once, said owl{number}." }

// This one has enough words to be matched by them alone.
pub fn long_answer(number: Int) -> Text {
  "Only once, said owl{number}, when the moon{number} was over hill{number}."
}
