// These check the rules in NOTES.md on the finished manuscript of jumbled mail. They read the mail
// in their own plain way, and call none of the code that parses or matches it.
import ./mailboxes { Message }
import ./samples { Printed, mail, manuscript_of, plain_words, printed }

// With so few lines to choose from, they often repeat, overlap and end letters.
table Scrap   | text: Str {
  blank       | ""
  yes         | "Yes"
  question    | "Will you come home for the whole of the Easter week this year or not?"
  almost      | "Will you come home for the whole of the Easter week next year or not?"
  first_half  | "Will you come home for the whole of the Easter week this year"
  second_half | "or not?"
  greeting    | "Hi Mom,"
  sign_off    | "Love, Mom"
  divider     | "--"
  telephone   | "Hale 555-123-4567"
  device      | "Sent from my phone"
  attribution | "On 1 March 2004 at 9:05, Mom wrote:"
  banner      | "-----Original Message-----"
}

type Depth = Int where 0 <= it <= 2

type Step =
  | scrap(Depth, Scrap)
  | remark(Depth)                            // a line that nobody else writes
  | sign(Depth)                              // a signature of two lines
  | quote(message: u8, from: u8, count: u8)  // some lines of an earlier message

pub type Jumbles = List<List<Step>> where it.size <= 8

pub data Row { depth: Int, text: Text }

pub fn rows_of(jumbles: Jumbles) -> List<List<Row>> {
  var mailbox = List<List<Row>>()
  for number, steps in jumbles {
    var rows = List<Row>()
    for at, step in steps {
      match step {
        :scrap(depth, scrap) => rows.push(Row { depth, text: scrap.text })
        :remark(depth) => rows.push(Row { depth, text: "Remark {number}-{at} is new." })
        :sign(depth) =>
          rows.append([Scrap.divider, :telephone].map(scrap => Row { depth, text: scrap.text }))
        :quote(message, from, count) => if number > 0 {
          earlier = mailbox[Int(message) % number]
          picked = earlier[Int(from) % (earlier.size + 1)..].first_items(1 + Int(count) % 12)
          rows.append(picked.map(row => Row { ..row, depth: row.depth + 1 }))
        }
      }
    }

    mailbox.push(rows)
  }

  mailbox
}

pub fn messages_of(mailbox: [List<Row>]) -> List<Message> {
  List.filled_by(mailbox.size, at => {
    mail("Mom", at + 1, mailbox[at].map(row => "> ".repeat(row.depth) + row.text).join("\n"))
  })
}

pub fn is_introduction(line: Str) -> Bool {
  line == Scrap.attribution.text or line == Scrap.banner.text
}

fn is_writing(line: Str) -> Bool { not line.is_empty() and not is_introduction(line) }

// A row with no marks is the sender's own, unless an unmarked quotation began above it.
fn is_own(rows: [Row], at: Int) -> Bool {
  above = rows[..at + 1].filter(row => not row.text.is_empty())
  rows[at].depth == 0 and is_writing(rows[at].text) and not any start in 0..above.size - 1 {
    is_introduction(above[start].text)
      and above[start].depth == 0
      and above[start + 1].depth == 0
      and opening_attribution(rows) != start
  }
}

// Finds, among the rows that aren't blank, an attribution with at most a greeting above it, and
// with marked rows before the next introduction.
fn opening_attribution(rows: [Row]) -> Int? {
  filled = rows.filter(row => not row.text.is_empty())
  at = if filled[0] == Row { depth: 0, text: Scrap.greeting.text } { 1 } else { 0 }
  next = try filled[at + 1..].first_where(row => row.depth > 0 or is_introduction(row.text))
  if filled[at].text == Scrap.attribution.text and next.depth > 0 { at } else { none }
}

// Says whether a row may have lost a mark: it follows a long quoted row, as it did in an original.
fn may_be_overflow(mailbox: [List<Row>], message: Int, at: Int) -> Bool {
  row = mailbox[message][at]
  above = mailbox[message].get(at - 1) else return false
  if above.depth <= row.depth or above.text.size < 40 or row.text.is_empty() { return false }
  mailbox[..message].any(rows => {
    unmarked =
      rows.map(each => if each.depth == 0 and each.text != "" { each.text[..] } else { "/" })
    plain_words(unmarked.join(" "))
      .contains(plain_words("{above.text.last_bytes(30).cut(' ').1 else ""} {row.text}"))
  })
}

// NOTES.md lets overflow rejoin its quotation, so whose it is can't be told here.
fn is_clear_cut(mailbox: [List<Row>], message: Int) -> Bool {
  every at in 0..mailbox[message].size { not may_be_overflow(mailbox, message, at) }
}

fn paragraphs_of(mailbox: [List<Row>], message: Int) -> List<List<Text>> {
  var paragraphs: List<List<Text>> = [[]]
  rows = mailbox[message]
  for at, row in rows {
    if not is_writing(row.text)
        or row.text == "--"
        or rows.get(at - 1)?.depth != row.depth
        or may_be_overflow(mailbox, message, at - 1) {
      paragraphs.push([])
    }

    if is_writing(row.text) { paragraphs[paragraphs.size - 1].push(row.text) }
  }

  paragraphs.filter(lines => not lines.is_empty())
}

pub fn signature_texts(manuscript: Str) -> List<Text> {
  manuscript.split_text("\n[Signature ").list()[1..].map(entry => entry.lines()[1..].join("\n"))
}

fn signatures_in(manuscript: Str) -> List<Text> {
  signature_texts(manuscript).map(text => {
    plain_words(text.lines().filter(line => is_writing(line)).join(" "))
  })
}

fn left_out_of(letter: Printed, signatures: [Text]) -> List<Text> {
  listed = letter.note.cut_text("Left out: ").1?.cut('.').0 else ""
  listed.words()
    .filter_map(word => word.trim_suffix(",").to_int())
    .map(number => signatures[number - 1])
}

// These are the lines that a reader would take for the letter's own.
pub fn unmarked_lines(letter: Printed) -> List<Text> {
  letter.body.lines()
    .filter(line => is_writing(line) and not ">+[".has(line[0]))
    .map(line => copy line)
}

// Says whether `kept` is `written`, less some whole signatures.
fn is_all_but(kept: [Text], written: [Text], signatures: [Text]) -> Bool {
  if written.is_empty() { return kept.is_empty() }
  if kept.first() == written[0] and is_all_but(kept[1..], written[1..], signatures) { return true }
  for end in 1..=written.size {
    if signatures.has(plain_words(written[..end].join(" ")))
        and is_all_but(kept, written[end..], signatures) {
      return true
    }
  }

  false
}

fn sent_letters(mailbox: [List<Row>]) -> List<Printed> {
  printed(messages_of(mailbox)).filter(letter => not letter.title.contains("RESCUED"))
}

test "every paragraph is printed in one piece, though its signature may be moved" (
  jumbles: Jumbles,
) {
  mailbox = rows_of(jumbles)
  expect_paragraphs(
    manuscript_of(messages_of(mailbox)),
    mailbox,
    List.filled_by(mailbox.size, at => Int(at)),
  )
}

pub fn expect_paragraphs(manuscript: Str, mailbox: [List<Row>], messages: [Int]) {
  words = plain_words(manuscript)
  signatures = signatures_in(manuscript)
  for message in messages {
    for lines in paragraphs_of(mailbox, message) {
      expect any end in 0..=lines.size {
        (end == 0 or words.contains(plain_words(lines[..end].join(" "))))
          and (end == lines.size
            or signatures.any(each => each.contains(plain_words(lines[end..].join(" ")))))
      }
    }
  }
}

test "a letter's unmarked lines are its sender's own, each copy and in order" (jumbles: Jumbles) {
  mailbox = rows_of(jumbles)
  manuscript = manuscript_of(messages_of(mailbox))
  signatures = signatures_in(manuscript)
  letters = sent_letters(mailbox)
  everything =
    mailbox.flat_map(rows => rows.map(row => row.text)).filter(line => is_writing(line)).join(" ")
  for signature in signatures {
    expect everything.count(signature.trim()) >= 2 or signature.is_blank()
  }

  for message, rows in mailbox {
    var own = List<Text>()
    for at, row in rows {
      if is_own(rows, at) { own.push(row.text) }
    }

    // A line that nobody quotes is in no other letter, even with a margin.
    for line in own {
      if line.starts_with("Remark") and everything.count(line) == 1 {
        expect manuscript.count(line) == 1 and unmarked_lines(letters[message]).has(line)
      }
    }

    if is_clear_cut(mailbox, message) {
      expect is_all_but(
        unmarked_lines(letters[message]),
        own,
        left_out_of(letters[message], signatures),
      )
    }
  }
}

test "an answer between quoted lines is printed right under the line above it" (jumbles: Jumbles) {
  mailbox = rows_of(jumbles)
  signatures = signatures_in(manuscript_of(messages_of(mailbox)))
  letters = sent_letters(mailbox)
  for message, rows in mailbox {
    if not is_clear_cut(mailbox, message) { continue }
    for at, answer in rows {
      above = rows[..at].last_where(row => not row.text.is_empty()) else continue
      if is_own(rows, at)
          and not signatures.any(each => each.contains(plain_words(answer.text)))
          and above.depth > 0
          and is_writing(above.text)
          and rows[at..].any(row => row.depth > 0 and is_writing(row.text)) {
        expect plain_words(letters[message].body)
          .contains(plain_words("{above.text} {answer.text}"))
      }
    }
  }
}

test "each message is one letter, and a rescued one is where its note says" (jumbles: Jumbles) {
  mailbox = rows_of(jumbles)
  letters = printed(messages_of(mailbox))
  var sent = 0
  for letter in letters {
    if not letter.title.contains("RESCUED") {
      sent += 1
      expect letter.title.ends_with(", {sent} March 2004")
      expect letter.note.starts_with("[Source: inbox, message {sent}.")
      continue
    }

    expect letter.title.ends_with(": Undated") or letter.title.ends_with(", 1 March 2004")
    source = letter.note.strip_prefix("[Source: rescued from a quotation in letter ") else ""
    carrier = source.cut(' ').0.to_int() else panic("the note names a letter")
    message = source.cut(')').0.cut_last(' ').1?.to_int() else panic("the note names a message")
    expect letters[carrier - 1].note.starts_with("[Source: inbox, message {message}.")

    rows = mailbox[message - 1]
    var quoted = Set<Text>()
    for at, row in rows {
      if not is_own(rows, at) { quoted.add(row.text) }
    }

    if is_clear_cut(mailbox, message - 1) { expect quoted.has_all(Set.of(unmarked_lines(letter))) }
  }

  expect sent == mailbox.size
}
