// These tests run the real Python.

fn messages_in(mailbox: grants.Readable) -> List<Message> {
  :ok(messages) = Mailboxes.read(mailbox) else panic("the mailbox should be readable")
  messages
}

test "headers and text are decoded, and a line that begins with From stays in its letter" {
  messages = messages_in(grants.readable("testdata/encodings.mbox"))
  expect messages.size == 2
  expect messages[0] == Message {
    place: "message 1",
    id: "<farm@example.org>",
    references: ["<first@example.org>"],
    sender: "Renée Hale <mom@example.org>",
    recipients: "ann@example.org, bob@example.org",
    subject: "The old farm",
    date_header: "Wed, 3 Mar 2004 23:30:00 -0800",
    sent: Sent {
      day: time.Date { year: 2004, month: 3, day: 3 },
      moment: time.parse("2004-03-04T07:30:00Z") else panic("that's a time"),
    },
    body: "It’s near the café.\nFrom there we walked.\n\nFrom then on it rained.",
  }
}

test "a sentence isn't taken for the start of a message, nor that for a sentence" {
  expect messages_in(grants.readable("testdata/from_lines.mbox")).map(message => message.body) == [
    "Take the bus to Leeds.\n\nFrom there you take the 10:15 train.\n\n"
      + "I will meet you.\nFrom all of us\nTo: the best girl",
    "I will.",
  ]
}

test "an escaped envelope line is dropped, and an escaped sentence isn't" {
  expect messages_in(grants.readable("testdata/relayed.mbox")).map(message => message.body) == [
    "The card says:\nFrom Rose\nFrom there to here, with love.\nFrom: all of us",
    "It is a girl!",
    "From there we take the train.",
  ]
}

test "a damaged message keeps its words, and an impossible date is no date" {
  message = messages_in(grants.readable("testdata/encodings.mbox"))[1]
  expect message.body == "It cost £5." and message.attachments == ["barn.jpg"]
  expect message.damage == [:broken_structure, :guessed_characters]
  expect message.sent is none
}

test "a Maildir is read along with its folders" {
  messages = messages_in(grants.readable("testdata/maildir"))
  expect messages.map(message => "{message.place}: {message.subject}") == [
    "file 2.host: Received",
    "file 3.host: Unread",
    "file .Sent/1.host: Sent",
    "file Family/Ann/4.host: Filed",
  ]
}

test "other files and folders are refused" {
  expect Mailboxes.read(grants.readable("testdata/notes.txt")) is :failed(_)
  expect Mailboxes.read(grants.readable("testdata")) is :failed(_)
}

fn body_in_format(index: Int) -> Text {
  messages_in(grants.readable("testdata/formats.mbox"))[index].body
}

test "HTML becomes plain text, with its quotations marked" {
  expect body_in_format(0)
    == "Fish & chips.\n\nLove,\nAnn\n\nA verse.\n\n> Lunch?\n> \n> > Hungry.\n> > "
}

test "Outlook's blockquote is a quotation, though it has a border on only one side" {
  expect body_in_format(6) == "> Lunch?\n> \nYes."
}

test "plain text is preferred, and flowed lines are joined" {
  expect body_in_format(1) == "> Is it far?\nNot very.\n-- \nAnn"
}

test "an attached message reads as a forwarded one" {
  expect body_in_format(2) == """
    Look at this.

    Begin forwarded message:
    > From: Joe <joe@example.org>
    > Subject: News
    >\u{20}
    > It's a girl!
    """
}

test "so does one that's beside the HTML form, or in base64" {
  expect body_in_format(each(3, 4)) == body_in_format(2)
}

test "enriched text is a letter, and not an attachment" {
  expect body_in_format(5)
    == "> Any news?\n> \nWe sold the farm & the barn.\n\nMom <mom@example.org>"
}

test "a message that makes the parser raise an error is kept as it was stored" {
  expect messages_in(grants.readable("testdata/malformed.mbox")) == [
    Message {
      place: "message 1",
      subject: "Odd parameters",
      body: "Still here.",
      damage: [:undecoded],
    },
  ]
}

test "a comma in an encoded name can be told from one between recipients" {
  message = messages_in(grants.readable("testdata/names.mbox"))[0]
  expect message.recipients == "Grandma, Hale, Renée <renee@example.org>, Zoë <zoe@example.org>"
  expect message.names_with_commas == ["Hale, Renée"]
}
