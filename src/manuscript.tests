import ./mailboxes { Message }
import ./samples { bodies, mail, manuscript_of, printed }

test "a letter has a dated heading and a source note" {
  message = Message {
    ..mail("Mom", 3, "Dear Ann,\n\nIt snowed."),
    id: "<1@example.org>",
    recipients: "Ann",
    attachments: ["barn.jpg"],
  }

  expect manuscript_of([message]) == """
    FAMILY LETTERS

    1 letter.

    ========================================================================
    Letter 1: Wednesday, 3 March 2004
    From: Mom <mom@example.org>
    To: Ann
    Subject: News

    Dear Ann,

    It snowed.

    [Source: inbox, message 3. Message-ID: <1@example.org>. Attached, and
    not printed: barn.jpg.]

    """
}

test "letters are in order of date, and those with none come last" {
  letters = printed([
    Message { place: "message 1", body: "a" },
    Message { place: "message 2", body: "b", date_header: "31 Feb" },
    mail("Ann", 9, "c"),
    mail("Bob", 8, "d"),
  ])

  expect letters.map(letter => letter.title) == [
    "Letter 1: Monday, 8 March 2004",
    "Letter 2: Tuesday, 9 March 2004",
    "Letter 3: Undated",
    "Letter 4: Date uncertain (\"31 Feb\")",
  ]
}

test "a message that's kept twice is printed once, with both places" {
  message = mail("Ann", 1, "Hello.")
  expect printed([message, Message { ..message, place: "message 7" }]).map(letter => letter.note)
    == ["[Source: inbox, message 1; also inbox, message 7.]"]
}

test "long lines are wrapped, short ones are kept, and control characters are replaced" {
  expect bodies([mail("Ann", 1, "{"word ".repeat(20)}\n  a verse\u{1b}[2J")])
    == ["{"word ".repeat(13)}word\n{"word ".repeat(5)}word\n  a verse\u{fffd}[2J"]
}
