// Checks which quoted lines stay when a reply answers a letter that has a recurring signature.
import ./mailboxes { Message }
import ./samples {
  Printed, bodies, iphone, mail, manuscript_of, packing, plain_words, printed, question, quoted,
  short_answer,
}

// Mom's ending recurs, since two other letters have it. The reply is the last letter.
fn answered_letter(letter: Str, ending: Str, reply: Str, is_lost: Bool) -> List<Message> {
  var messages: List<Message> = [
    mail("Mom", 1, "The pond is frozen.\n\n{ending}", subject: "Ice"),
    mail("Mom", 2, "It snowed again.\n\n{ending}", subject: "Snow"),
    mail("Ann", 4, reply),
  ]

  if not is_lost { messages.push(mail("Mom", 3, letter)) }
  messages
}

const selling =
  "We have finally agreed to sell the house on Alder Street, and the\nagent comes on Monday."

const mom_wrote = "On Mar 3, 2004, at 10:00 AM, Mom <mom@example.org> wrote:"

// Returns Ann's reply to Mom's letter about the house, which is the third letter.
fn reply_about_house(paragraphs: [Text], is_lost: Bool = false) -> Printed {
  letter = "{selling}\n\n{packing}\n\n{iphone}"
  printed(answered_letter(letter, iphone, paragraphs.join("\n\n"), is_lost))[3]
}

test "an answer with only a quoted signature below it keeps its lines" {
  answered = [mom_wrote, quoted(selling), quoted(packing), "The second one."].join("\n\n")
  reply = reply_about_house([answered, quoted(iphone)], is_lost: each(false, true))
  expect reply.body == answered
  expect reply.note == "[Source: inbox, message 4. It quotes letter 3.]"
}

test "a quoted signature stays if it's answered between quoted lines" {
  signature = "--\nMargaret Hale 555-123-4567"
  reply = [
    mom_wrote,
    "> Call me soon.",
    "I will.",
    quoted(signature),
    "Is that number new?",
    "> P.S. Bring your own boxes.",
    "I have plenty.",
  ].join("\n\n")
  messages: List<Message> = [
    mail("Mom", 2, "It snowed again.\n\n{signature}", subject: "Snow"),
    mail("Mom", 3, "Call me soon.\n\n{signature}\n\nP.S. Bring your own boxes."),
    mail("Ann", 4, reply),
  ]

  expect bodies(messages)[2] == reply
  expect printed(messages)[2].note == "[Source: inbox, message 4. It quotes letter 2.]"
  expect manuscript_of(messages).ends_with("of the letters\n\n[Signature 1]\n{signature}\n")
}

test "a quoted signature is left out above the last answer, and at the foot of a reply" {
  whole = "{mom_wrote}\n{quoted("{selling}\n\n{packing}\n\n{iphone}")}"
  expect reply_about_house([whole, "The second one."]).body
    == "[Quotation: see letter 3.]\n\nThe second one."
  expect reply_about_house(["The second one.", whole]).body == "The second one."

  above = [mom_wrote, quoted(selling), "At last!", quoted(packing)].join("\n\n")
  expect reply_about_house([above, quoted(iphone), "The second one."]).body
    == "{above}\n\nThe second one."
}

test "an answered signature has > marks, even if it's the copy that's listed at the end" {
  reply = "> {iphone}\n\nSince when?\n\n> P.S. It froze."
  letters = printed([
    mail("Ann", 1, "> It thawed.\n> --\n{reply}"),
    mail("Mom", 2, "It thawed.\n--\n{iphone}\n\nP.S. It froze."),
    mail("Mom", 3, "It snowed.\n--\n{iphone}"),
  ])

  expect letters[0].body == "> It thawed.\n\n> --\n> {iphone}\n\nSince when?"
  expect letters[0].note == "[Source: inbox, message 1. It quotes letter 2.]"
}

test "an answer inside a rescued letter keeps the signature above it, with its introduction" {
  lost = "Mom wrote:\n\n> {iphone}\n\nSince when?"
  expect reply_about_house(["Ha.", "Bob wrote:", quoted("{lost}\n\n> {iphone}")]).body == lost
}

test "an answer under a rule keeps its lines above a quoted signature" {
  answered = [quoted(selling), quoted(packing), "----------\nThe second one."].join("\n\n")
  expect reply_about_house([answered, quoted(iphone)]).body == answered
}

test "a footer among a quotation's signatures isn't an answer" {
  footer = "__________\nWin a car!"
  expect reply_about_house(["Yes.", quoted("{selling}\n\n{packing}\n\n{footer}\n\n{iphone}")]).body
    == "Yes.\n\n[Quotation: see letter 3.]\n\n+ __________\n+ Win a car!"
}

test "a change to the next quoted letter isn't an answer to the signature above it" {
  older = "{selling.replace("We have", "We")}\n\n{packing}"
  reply = reply_about_house(["Yes.", quoted("{packing}\n\n{iphone}"), mom_wrote, quoted(older)])

  expect reply.body.contains("\n+ We finally") and not reply.body.contains(iphone)
}

// Mom's signature is `above` and then `below`, and Ann writes between them.
fn reply_inside_signature(above: Str, below: Str) -> Text {
  bodies([
    mail("Mom", 1, "It snowed again.\n\n{above}\n{below}", subject: "Snow"),
    mail("Mom", 2, "{packing}\n\n{above}\n{below}"),
    mail("Ann", 3, "{quoted("{packing}\n\n{above}")}\n\nIs that number new?\n\n{quoted(below)}"),
  ])[2]
}

test "an answer in the middle of a signature keeps its lines" {
  expect reply_inside_signature("--\nHale 555-123-4567", "\nBloom where you are planted.")
    == "> {packing}\n\n> --\n> Hale 555-123-4567\n\nIs that number new?\n\n+ Bloom where you are planted."
  expect reply_inside_signature("--\nHale 555-123-4567", "12 Elm St.")
    == "> {packing}\n\n+ --\n+ Hale 555-123-4567\n\nIs that number new?\n\n+ 12 Elm St."
}

const long_news = "We have finally agreed to sell the house on Alder Street.\n"
  + "The agent comes on Monday, and she wants the attic and\nthe cellar cleared by then."

const delimited = "--\nMargaret Hale\n555-123-4567"
const device = "Sent from my phone"
const postscript = "P.S. Bring your own boxes."

table Ending | text: Str {
  advertised | device
  signed     | delimited
  both       | "{delimited}\n\n{device}"
  continued  | "{delimited}\n\n{postscript}"
}

// `has_answer[at]` says whether Ann writes above paragraph `at`, or for the last, below them all.
test "wherever a signed letter is answered, just the answered paragraphs stay" (
  ending: Ending,
  has_answer: [Bool; 5],
  is_lost: Bool,
) {
  letter = "{long_news}\n\n{question(0)}\n\n{ending.text}"
  paragraphs = letter.split_text("\n\n").list()
  end = paragraphs.size
  is_signature = paragraphs.map(text => text == delimited or text == device)

  var written = List<Text>(), expected = List<Text>()
  for at in 0..=end {
    if has_answer[at] {
      written.push(short_answer(at))
      expected.push(short_answer(at))
    }

    if at == end { break }
    written.push(quoted(paragraphs[at]))
    next_answer = at + 1 + (has_answer[at + 1..end + 1].find(true) else continue)
    stays = if is_signature[at] {
      next_answer < end and not is_signature[at..next_answer].has(false)
    } else {
      has_answer[1..end].has(true) or paragraphs[at].has('?')
    }

    if stays { expected.push(quoted(paragraphs[at])) }
  }

  messages = answered_letter(letter, ending.text, written.join("\n\n"), is_lost)
  reply = printed(messages)[3]
  expect reply.body.split_text("\n\n")
      .filter(text => text != "[Quotation: see letter 3.]")
      .join("\n\n")
    == expected.join("\n\n")
  expect reply.note == "[Source: inbox, message 4. It quotes letter 3.]"

  appendix = manuscript_of(messages).cut_text("Recurring signatures").1 else ""
  for signature in [delimited, device] {
    expect appendix.count(signature) == ending.text.count(signature)
  }
}

// An answer may cut a signature in two, and its pieces may not be recognized. So this asks only
// that nothing answered is lost.
test "an answer between any two lines of a signed letter keeps the lines above it" (
  ending: Ending,
  has_answer: [Bool; 16],
  is_lost: Bool,
) {
  letter = "{long_news}\n\n{question(0)}\n\n{ending.text}"
  lines = letter.lines()
  var reply = "", above = List<Text>(), expected = List<Text>()
  for at, line in lines {
    if has_answer[at] and not above.is_empty() and not line.is_empty() {
      reply.add("\n{short_answer(at)}\n\n")
      expected.push("{above.join(" ")} {short_answer(at)}")
      above.clear()
    }

    reply.add("> {line}\n")
    if not line.is_empty() { above.push(line) }
  }

  words = plain_words(printed(answered_letter(letter, ending.text, reply, is_lost))[3].body)
  for stretch in expected { expect words.contains(plain_words(stretch)) }
}
