// Sets finished letters as plain text.
import printf
import time
import unicode/wrapping
import ./dates

// Every manuscript begins with this.
pub const title = "FAMILY LETTERS"

const page_width = 72

// A line of up to this many characters was probably broken by its writer, so it's left alone.
const longest_line = 80

pub data Heading {
  is_rescued: Bool,
  is_background: Bool = false,  // It wasn't chosen, but a printed letter needs it.
  day: time.Date?,
  date_as_written: Text,  // This is shown if the day is unknown.
  sender: Text,
  recipients: Text,
  subject: Text,
}

// The margin goes before each line, and is empty for the letter's own writing. `passage` says
// which one the text is from, and is none for the editor's own marks.
pub data Paragraph { margin: Text, text: Text, passage: Size? = none }

// `voice` says which one it is in the edition.
pub data Letter { voice: Size, heading: Heading, paragraphs: List<Paragraph>, notes: List<Text> }

pub data Manuscript {
  letters: List<Letter>,
  signatures: List<Text>,
  left_out: Int?,  // how many letters, or none if no choice was made
}

pub fn typeset(manuscript: Manuscript) -> Text {
  // **Every letter and every signature is on the page.**
  claim every index, letter in manuscript.letters {
    result.contains(letter_text(index + 1, letter))
  }

  claim every index, text in manuscript.signatures {
    result.contains(signature_text(index + 1, text))
  }

  letters = manuscript.letters
  var page = "{title}\n\n{letters.size.with_noun("letter", "letters")}"
  rescued = letters.count(letter => letter.heading.is_rescued)
  if rescued > 0 {
    page.add(", including {rescued.with_commas()} rescued from quotations")
  }

  page.add(".\n")
  if manuscript.left_out is some(count) { page.add("Left out: {count.with_noun("letter")}.\n") }
  for index, letter in letters {
    invariant every done in 0..index { page.contains(letter_text(done + 1, letters[done])) }

    page.add(letter_text(index + 1, letter))
  }

  if not manuscript.signatures.is_empty() {
    page.add("\n{"=".repeat(page_width)}\nRecurring signatures, left out of the letters\n")
  }

  for index, text in manuscript.signatures { page.add(signature_text(index + 1, text)) }

  page
}

fn signature_text(number: Int, text: Str) -> Text {
  claim result.ends_with(paragraph_text(Paragraph { margin: "", text }))

  "\n[Signature {number}]{paragraph_text(Paragraph { margin: "", text })}"
}

fn letter_text(number: Int, letter: Letter) -> Text {
  // It has its heading, all its paragraphs in order, and then its notes.
  claim result.contains(heading_text(number, letter.heading))
  claim result.contains(letter.paragraphs.map(paragraph => paragraph_text(paragraph)).join(""))
  claim result.ends_with(line_text("[{letter.notes.join(" ")}]"))

  heading = heading_text(number, letter.heading)
  body = letter.paragraphs.map(paragraph => paragraph_text(paragraph)).join("")
  no_body = if letter.paragraphs.is_empty() { "\n[No words of its own.]\n" } else { "" }
  notes = line_text("[{letter.notes.join(" ")}]")
  "\n{"=".repeat(page_width)}\n{heading}{body}{no_body}\n{notes}"
}

fn heading_text(number: Int, heading: Heading) -> Text {
  claim result.starts_with(line_text(heading.title(number)))

  var text = line_text(heading.title(number))
  text.add(
    line_text("From: {if heading.sender.is_empty() { "(unknown)" } else { heading.sender }}")
  )
  if not heading.recipients.is_empty() { text.add(line_text("To: {heading.recipients}")) }
  if not heading.subject.is_empty() { text.add(line_text("Subject: {heading.subject}")) }
  text
}

fn Heading.title(self, number: Int) -> Text {
  claim result.starts_with(match (@is_rescued, @is_background) {
    (false, false) => "Letter {number}: "
    (true, false) => "Letter {number} (RESCUED): "
    (false, true) => "Letter {number} (BACKGROUND): "
    (true, true) => "Letter {number} (RESCUED, BACKGROUND): "
  })

  "Letter {number}{label(@is_rescued, @is_background)}: {@date_text()}"
}

table label(is_rescued: Bool, is_background: Bool) -> Str {
  false | false => ""
  true  | false => " (RESCUED)"
  false | true  => " (BACKGROUND)"
  true  | true  => " (RESCUED, BACKGROUND)"
}

fn Heading.date_text(self) -> Text {
  if @day is some(day) { return long_date(day) }
  if @date_as_written.is_empty() { "Undated" } else { "Date uncertain (\"{@date_as_written}\")" }
}

fn long_date(day: time.Date) -> Text {
  "{dates.weekday_names[day.weekday() - 1]}, {day.day} {time.month_names[day.month - 1]} {day.year}"
}

// Returns "letter 3", or "letters 3, 5 and 8".
pub fn numbered(noun: Str, numbers: [Size]) -> Text {
  require not numbers.is_empty()

  last = numbers.size - 1
  if last == 0 { return "{noun} {numbers[0]}" }
  "{noun}s {numbers[..last].map(number => "{number}").join(", ")} and {numbers[last]}"
}

fn paragraph_text(paragraph: Paragraph) -> Text {
  "\n" + paragraph.text.lines().map(line => line_text(line, paragraph.margin)).join("")
}

// Mail comes from other people, so its control characters mustn't reach a terminal.
fn line_text(line: Str, margin: Str = "") -> Text {
  safe = printf.replace_control_chars(line.replace("\t", "    "))
  rows: List<Text> = if safe.char_count() <= longest_line {
    [safe]
  } else {
    wrapping.at_spaces(safe, F64(page_width - margin.size), word => F64(word.char_count()))
  }

  rows.map(row => "{"{margin}{row}".trim_end()}\n").join("")
}
