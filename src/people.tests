import ./mailboxes { Message }
import ./samples { archive_of, mail }

fn lines_for(messages: List<Message>) -> List<Text> {
  list(archive_of(messages)).lines().map(line => copy line)
}

test "most messages come first, ties go by address, and years are a range, one or none" {
  expect lines_for([
    Message { ..mail("Mom", 1, "a", year: 2006), recipients: "Bob <BOB@example.org>" },
    mail("Mom", 2, "b"),
    Message { place: "message 3", sender: "ann@example.org" },
  ])
    == [
      "mom@example.org Mom # 2 messages, 2004-2006",
      "ann@example.org # 1 message",
      "bob@example.org # 1 message, 2006",
    ]
}

test "a message counts once, though it has an address twice and is kept twice" {
  message = Message { ..mail("Mom", 1, "a"), recipients: "Mom@example.org, mom@example.org" }
  expect lines_for([message, Message { ..message, place: "message 2" }])
    == ["mom@example.org Mom # 1 message, 2004"]
}

test "the name is the last one that was sent under, by date" {
  expect lines_for([
    Message { ..mail("Ann", 2, "a"), sender: `"Ann Reed" <ann@example.org>` },
    Message {
      ..mail("Ann", 3, "b"),
      sender: "ann@example.org",
      recipients: "Me <ann@example.org>",
    },
    mail("Ann", 1, "c"),
  ]) == ["ann@example.org Ann Reed # 3 messages, 2004"]
}

test "control characters are replaced" {
  expect lines_for([Message { place: "message 1", sender: "\u{1b}c <a@x>" }])
    == ["a@x \u{fffd}c # 1 message"]
}

expect list([]) == ""
