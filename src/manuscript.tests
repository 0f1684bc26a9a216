import zone
import ./mailboxes { Damage, Message }
import ./samples { bodies, mail, manuscript_of, printed }

test "a letter has a dated heading and a source note" {
  message = Message {
    ..mail("Mom", 3, "Dear Ann,\n\nIt snowed."),
    id: "<1@example.org>",
    recipients: "Ann",
    attachments: ["barn.jpg"],
  }

  expect manuscript_of([message]) == """
    FAMILY LETTERS

    1 letter.

    ========================================================================
    Letter 1: Wednesday, 3 March 2004
    From: Mom <mom@example.org>
    To: Ann
    Subject: News

    Dear Ann,

    It snowed.

    [Source: inbox, message 3. Message-ID: <1@example.org>. Attached, and
    not printed: barn.jpg.]

    """
}

test "letters are in order of date, and those with none come last" {
  letters = printed([
    Message { place: "message 1", body: "a" },
    Message { place: "message 2", body: "b", date_header: "31 Feb" },
    mail("Ann", 9, "c"),
    mail("Bob", 8, "d"),
  ])

  expect letters.map(letter => letter.title) == [
    "Letter 1: Monday, 8 March 2004",
    "Letter 2: Tuesday, 9 March 2004",
    "Letter 3: Undated",
    "Letter 4: Date uncertain (\"31 Feb\")",
  ]
}

test "a message that's kept twice is printed once, with both places" {
  message = mail("Ann", 1, "Hello.")
  expect printed([message, Message { ..message, place: "message 7" }]).map(letter => letter.note)
    == ["[Source: inbox, message 1; also inbox, message 7.]"]
}

test "long lines are wrapped, short ones are kept, and control characters are replaced" {
  expect bodies([mail("Ann", 1, "{"word ".repeat(20)}\n  a verse\u{1b}[2J")])
    == ["{"word ".repeat(13)}word\n{"word ".repeat(5)}word\n  a verse\u{fffd}[2J"]
}

type WordSize = Int where 1 <= it <= 100
type Margin = Int where 0 <= it <= 3

table Gap   | text: Str {
  space     | " "
  spaces    | "   "
  tab       | "\t"
  line_feed | "\n"
}

test "wrapping keeps every word in order, with the margin on every line" (
  pieces: List<(WordSize, Gap)>,
  marks: Margin,
) {
  words = List.filled_by(pieces.size, at => "{at}{"é".repeat(pieces[at].0)}")
  text = List.filled_by(pieces.size, at => words[at] + pieces[at].1.text).join("")
  margin = "> ".repeat(marks)
  rows = paragraph_text(Paragraph { margin, text }).lines()[1..].map(row => {
    copy row.strip_prefix(margin) else panic("a row has its margin")
  })

  expect rows.join(" ").words().list().join(" ") == words.join(" ")
  expect rows.all(row => row.char_count() <= 80 or not row.has(' '))
}

test "a title shows the very day that its heading has" (day: time.Date) {
  heading = Heading {
    is_rescued: false,
    day,
    date_as_written: "",
    sender: "",
    recipients: "",
    subject: "",
  }

  expect heading.title(1) == "Letter 1: {zone.format("%A, %-d %B", day.start_of_day())} {day.year}"
}

test "a source note says how its message is damaged" {
  (damage, words) = each(
    (Damage.guessed_characters, "no known encoding"),
    (Damage.broken_structure, "may be incomplete"),
    (Damage.undecoded, "couldn't be decoded"),
  )

  expect printed([Message { ..mail("Ann", 1, "Hello."), damage: [damage] }])[0].note.contains(words)
}
