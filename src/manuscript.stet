// Sets finished letters as plain text.
import printf
import time
import unicode/wrapping

const page_width = 72

// A line of up to this many characters was probably broken by its writer, so it's left alone.
const longest_line = 80

const weekdays = ["Monday", "Tuesday", "Wednesday", "Thursday", "Friday", "Saturday", "Sunday"]

pub data Heading {
  is_rescued: Bool,
  day: time.Date?,
  date_as_written: Text,  // This is shown if the day is unknown.
  sender: Text,
  recipients: Text,
  subject: Text,
}

// The margin goes before each line, and is empty for the letter's own writing. `passage` says
// which one the text is from, and is none for the editor's own marks.
pub data Paragraph { margin: Text, text: Text, passage: Size? = none }

pub data Letter { heading: Heading, paragraphs: List<Paragraph>, notes: List<Text> }

pub data Manuscript { letters: List<Letter>, signatures: List<Text> }

pub fn typeset(manuscript: Manuscript) -> Text {
  letters = manuscript.letters
  var page = "FAMILY LETTERS\n\n{letters.size.with_noun("letter", "letters")}"
  rescued = letters.count(letter => letter.heading.is_rescued)
  if rescued > 0 {
    page.add(", including {rescued.with_commas()} rescued from quotations")
  }

  page.add(".\n")
  for index, letter in letters { add_letter(edit page, index + 1, letter) }
  if not manuscript.signatures.is_empty() { add_signatures(edit page, manuscript.signatures) }
  page
}

fn add_signatures(edit page: Text, signatures: [Text]) {
  page.add("\n{"=".repeat(page_width)}\nRecurring signatures, left out of the letters\n")
  for index, text in signatures {
    page.add("\n[Signature {index + 1}]")
    add_paragraph(edit page, Paragraph { margin: "", text })
  }
}

fn add_letter(edit page: Text, number: Int, letter: Letter) {
  heading = letter.heading
  label = if heading.is_rescued { " (RESCUED)" } else { "" }
  page.add("\n{"=".repeat(page_width)}\n")
  add_line(edit page, "Letter {number}{label}: {heading.date_text()}")
  add_line(
    edit page,
    "From: {if heading.sender.is_empty() { "(unknown)" } else { heading.sender }}",
  )
  if not heading.recipients.is_empty() { add_line(edit page, "To: {heading.recipients}") }
  if not heading.subject.is_empty() { add_line(edit page, "Subject: {heading.subject}") }

  for paragraph in letter.paragraphs { add_paragraph(edit page, paragraph) }
  if letter.paragraphs.is_empty() { page.add("\n[No words of its own.]\n") }

  page.add("\n")
  add_line(edit page, "[{letter.notes.join(" ")}]")
}

fn Heading.date_text(self) -> Text {
  if @day is some(day) { return long_date(day) }
  if @date_as_written.is_empty() { "Undated" } else { "Date uncertain (\"{@date_as_written}\")" }
}

fn long_date(day: time.Date) -> Text {
  "{weekdays[day.weekday() - 1]}, {day.day} {time.month_names[day.month - 1]} {day.year}"
}

// Returns "letter 3", or "letters 3, 5 and 8".
pub fn numbered(noun: Str, numbers: [Size]) -> Text {
  require not numbers.is_empty()

  last = numbers.size - 1
  if last == 0 { return "{noun} {numbers[0]}" }
  "{noun}s {numbers[..last].map(number => "{number}").join(", ")} and {numbers[last]}"
}

fn add_paragraph(edit page: Text, paragraph: Paragraph) {
  page.add("\n")
  for line in paragraph.text.lines() { add_line(edit page, line, paragraph.margin) }
}

// Mail comes from other people, so its control characters mustn't reach a terminal.
fn add_line(edit page: Text, line: Str, margin: Str = "") {
  safe = printf.replace_control_chars(line.replace("\t", "    "))
  rows: List<Text> = if safe.char_count() <= longest_line {
    [safe]
  } else {
    wrapping.at_spaces(safe, F64(page_width - margin.size), word => F64(word.char_count()))
  }

  for row in rows { page.add("{"{margin}{row}".trim_end()}\n") }
}
