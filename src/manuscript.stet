// Sets finished letters as plain text.
import printf
import time
import unicode/wrapping

const page_width = 72

// A line of up to this many characters was probably broken by its writer, so it's left alone.
const longest_line = 80

const weekdays = ["Monday", "Tuesday", "Wednesday", "Thursday", "Friday", "Saturday", "Sunday"]

pub data Heading {
  day: time.Date?,
  date_as_written: Text,  // This is shown if the day is unknown.
  sender: Text,
  recipients: Text,
  subject: Text,
}

pub data Letter { heading: Heading, lines: List<Text>, notes: List<Text> }

pub fn typeset(letters: [Letter]) -> Text {
  var page = "FAMILY LETTERS\n\n{letters.size.with_noun("letter", "letters")}.\n"
  for index, letter in letters { add_letter(edit page, index + 1, letter) }
  page
}

fn add_letter(edit page: Text, number: Int, letter: Letter) {
  heading = letter.heading
  page.add("\n{"=".repeat(page_width)}\n")
  add_line(edit page, "Letter {number}: {heading.date_text()}")
  add_line(
    edit page,
    "From: {if heading.sender.is_empty() { "(unknown)" } else { heading.sender }}",
  )
  if not heading.recipients.is_empty() { add_line(edit page, "To: {heading.recipients}") }
  if not heading.subject.is_empty() { add_line(edit page, "Subject: {heading.subject}") }
  page.add("\n")

  for line in letter.lines { add_line(edit page, line) }
  if letter.lines.is_empty() { add_line(edit page, "[No words of its own.]") }

  page.add("\n")
  add_line(edit page, "[{letter.notes.join(" ")}]")
}

fn Heading.date_text(self) -> Text {
  if @day is some(day) { return long_date(day) }
  if @date_as_written.is_empty() { "Undated" } else { "Date uncertain (\"{@date_as_written}\")" }
}

fn long_date(day: time.Date) -> Text {
  "{weekdays[day.weekday() - 1]}, {day.day} {time.month_names[day.month - 1]} {day.year}"
}

// Mail comes from other people, so its control characters mustn't reach a terminal.
fn add_line(edit page: Text, line: Str) {
  safe = printf.replace_control_chars(line.replace("\t", "    "))
  rows: List<Text> = if safe.char_count() <= longest_line {
    [safe]
  } else {
    wrapping.at_spaces(safe, F64(page_width), word => F64(word.char_count()))
  }

  for row in rows { page.add("{row.trim_end()}\n") }
}
