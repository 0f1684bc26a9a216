// Checks rules 10 and 11 of NOTES.md on jumbled mail, by comparing a choice with the full
// manuscript.
import ./choice { Choice, MinWords }
import ./jumbles {
  Jumbles, Row, expect_paragraphs, is_introduction, messages_of, rows_of, signature_texts,
  unmarked_lines,
}
import ./mailboxes { Message }
import ./samples { Printed, manuscript_of, of_family, printed }

// The messages that aren't to be chosen go to an outsider.
fn addressed(mailbox: [List<Row>], is_chosen: [Bool]) -> List<Message> {
  messages = messages_of(mailbox)
  List.filled_by(messages.size, at => {
    Message { ..messages[at], recipients: if is_chosen[at] { "" } else { "shop@example.org" } }
  })
}

fn only_mom() -> Choice { of_family("mom@example.org") }

// Returns the position of the message that a letter is, or is rescued from.
fn source_of(letter: Printed) -> Int {
  rest = letter.note.cut_text("inbox, message ").1 else panic("the note names a message")
  (rest.first_bytes(1).to_int() else panic("a message has a number")) - 1
}

// Changes each number that follows the noun, as in "letters 1, 2 and 3", to its item of `numbers`.
fn renumbered(text: Str, noun: Str, numbers: [Int]) -> Text {
  var words = List<Text>(), is_listing = false
  for word in text.split(' ') {
    rest = word.trim_start_chars(ascii_set("0123456789"))
    if is_listing and word[..word.size - rest.size].to_int() is some(number) {
      words.push("{numbers[number - 1]}{rest}")
      is_listing = rest == "" or rest == ","
    } else {
      words.push(word)
      is_listing = word.trim_suffix("s") == noun or (is_listing and word == "and")
    }
  }

  words.join(" ")
}

// This is all that tells one letter from another, apart from numbers.
fn likeness(letter: Printed) -> Text {
  lines = letter.body.lines().filter(line => not line.starts_with("[Quotation: "))
  "{source_of(letter)} {letter.title.contains("RESCUED")} {lines}"
}

test "the chosen letters are all printed, and read as they do in the full manuscript" (
  jumbles: Jumbles,
  is_chosen: [Bool; 8],
) {
  messages = addressed(rows_of(jumbles), is_chosen)
  expect_choice(messages, only_mom(), letter => is_chosen[source_of(letter)])
}

// `is_chosen` is asked about each letter of the full manuscript.
fn expect_choice(messages: List<Message>, choice: Choice, is_chosen: fn(Printed) -> Bool) {
  full = printed(messages)
  letters = printed(messages, choice)
  expect letters.filter(letter => not letter.title.contains("BACKGROUND")).map(likeness)
    == full.filter(is_chosen).map(likeness)

  var numbers = List<Int>()
  for at, letter in full {
    if letters.get(numbers.size).map(likeness) == likeness(letter) { numbers.push(at + 1) }
  }

  expect numbers.size == letters.size

  manuscript = manuscript_of(messages, choice)
  expect manuscript.lines()[3] == "Left out: {(full.size - letters.size).with_noun("letter")}."
  all_signatures = signature_texts(manuscript_of(messages))
  signature_numbers = signature_texts(manuscript).map(text => {
    1 + (all_signatures.find(text) else panic("the full manuscript has every signature"))
  })

  expect signature_numbers.is_sorted()

  for at, letter in letters {
    original = full[numbers[at] - 1]
    expect letter.heading.cut(':').1 == original.heading.cut(':').1
    expect renumbered(letter.body, "letter", numbers) == original.body

    var note = copy original.note
    for number in 1..=full.size {
      if not numbers.has(number) {
        note = note.replace("in letter {number} (", "in a message that's left out (")
      }
    }

    expect renumbered(renumbered(letter.note, "letter", numbers), "signature", signature_numbers)
      == note
  }
}

test "every paragraph of a printed message is in the same manuscript, whatever is chosen" (
  jumbles: Jumbles,
  is_chosen: [Bool; 8],
) {
  mailbox = rows_of(jumbles)
  expect_whole_messages(mailbox, addressed(mailbox, is_chosen), only_mom())
}

fn expect_whole_messages(mailbox: [List<Row>], messages: List<Message>, choice: Choice) {
  sent = printed(messages, choice).filter(letter => not letter.title.contains("RESCUED"))
  expect_paragraphs(manuscript_of(messages, choice), mailbox, sent.map(source_of))
}

// Counts a message's words as a reader of the manuscript would.
fn words_on_page(letter: Printed, rows: [Row]) -> Int {
  var lines = unmarked_lines(letter)
  for line in letter.body.lines() {
    if line.strip_prefix("+ ") is some(added) { lines.push(added) }
  }

  // A message's last line introduces nothing, whatever it looks like.
  if rows.last_where(row => not row.text.is_empty()) is some(last)
      and last.depth == 0
      and is_introduction(last.text)
      and letter.body.lines().last() == last.text {
    lines.push(last.text)
  }

  lines.join(" ").words().count()
}

type FewWords = Int where 1 <= it <= 30

test "just the letters that are long enough or rescued are chosen, and none changes or loses words" (
  jumbles: Jumbles,
  count: FewWords,
  is_family_mail: [Bool; 8],
  has_list: Bool,
) {
  mailbox = rows_of(jumbles)
  messages = addressed(mailbox, is_family_mail)
  var choice = if has_list { only_mom() } else { Choice {} }
  choice.min_words = MinWords { count }

  expect_choice(messages, choice, letter => {
    source = source_of(letter)
    (is_family_mail[source] or not has_list)
      and (letter.title.contains("RESCUED") or words_on_page(letter, mailbox[source]) >= count)
  })

  expect_whole_messages(mailbox, messages, choice)
}
