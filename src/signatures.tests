import ./mailboxes { Message }
import ./samples { Printed, bodies, mail, manuscript_of, printed, quoted }

// Returns what's left of an ending that this many letters have.
fn left_of(ending: Str, letters: Int) -> Text {
  messages =
    List.filled_by(letters, at => mail("Mom", at + 1, "It snowed on day {at} again.\n{ending}"))
  bodies(messages)[0].trim_prefix("It snowed on day 0 again.").trim()
}

test left_of {
  "Love, Mom\n-- \nMargaret Hale\n\nBloom where you are planted.", 2 => "Love, Mom"
  "-- \nMargaret Hale", 1                                 => "--\nMargaret Hale"
  "Mom\nSent from my iPad", 2                             => "Mom"
  "\n__________\n\nDo you Yahoo!? It is free.", 2         => ""
  "\nLove,\nMom\nMargaret Hale\n12 Elm St.", 3            => "Love,\nMom"
  "\nMargaret Hale\n555-123-4567\n\nSent from my iPad", 3 => ""
  "\nMargaret Hale\n555-123-4567", 2                      => "Margaret Hale\n555-123-4567"
  "\nAll my love,\nMom\n\n~ Life is short, eat dessert first! ~", 3 => "All my love,\nMom"
}

test "more than twelve lines under a divider stay, however often they recur" {
  expect left_of("--{"\nA line of verse.".repeat(11)}", 2) == ""
  expect left_of("--{"\nA line of verse.".repeat(12)}", 5) == "--{"\nA line of verse.".repeat(12)}"
}

test "personal endings stay, however often they recur" {
  ending = each(
    "Love,\nMom",
    "Mom",
    "Take care,\nUncle Bob",
    "I miss you every day.",
    "Call me on 555-123-4567",
    "Our new address:\n\n12 Elm St.\nSpringfield",
    "Love, Mom\n\nP.S. Wear a hat",
    "Margaret Hale\n555-123-4567\n\nThat is where to write.",
  )

  expect left_of("\n{ending}", 5) == ending
}

const farewell = "Give my love to the children, and write when you can.\n\nLove always,\nMom"

test "a signature recurs under a long farewell that never changes" {
  expect left_of("\n{farewell}\n--\nMargaret Hale", 2) == farewell
}

type Repeats = Int where 0 <= it <= 20

test "two letters make a signature, however alike they end, but one that's sent again doesn't" (
  repeats: Repeats,
  gap: Bool,
) {
  close = "{if gap { "\n" } else { "" }}{"Write soon.\n".repeat(repeats)}Mom."
  ending = "{close}\n\n--\nMargaret Hale"
  expect left_of(ending, 2) == close.trim()

  letter = "It snowed all day and all night, and the plow never came up our road.\n{ending}"
  resent = [letter, each("", "Sorry, here it is again.\n\n") + letter]
  expect bodies([mail("Mom", 1, resent[0]), mail("Mom", 2, resent[1])]) == resent
}

test "a signature is printed once at the end, and each letter's note names it" {
  messages = [
    mail("Mom", 1, "It snowed.\n-- \nMargaret Hale"),
    mail("Mom", 2, "It thawed.\n-- \nMargaret Hale\n\nP.S. It froze."),
    mail("Ann", 3, "Brr.\n\n> It snowed.\n> --\n> Margaret\n> Hale"),
  ]

  expect bodies(messages) == ["It snowed.", "It thawed.\n\nP.S. It froze.", "Brr."]
  expect printed(messages)[1].note == "[Source: inbox, message 2. Left out: signature 1.]"
  expect manuscript_of(messages).ends_with("of the letters\n\n[Signature 1]\n--\nMargaret Hale\n")
}

test "being quoted doesn't make a signature recur" {
  letter = "It snowed.\n\n--\nMargaret Hale"
  expect bodies([
    mail("Mom", 1, letter),
    mail("Ann", 2, "Brr.\n> It snowed.\n> --\n> Margaret Hale"),
  ]) == [letter, "Brr."]
}

test "nor does being quoted in part, or with answers between its lines" (
  is_quoted: [Bool; 3],
  is_answered: [Bool; 4],
) {
  paragraphs = [
    "Dear Ann,",
    "Here is the cake.",
    "It keeps a week.",
    "----------\nBeat three eggs.",
  ]
  var reply = ""
  for at, paragraph in paragraphs {
    if is_quoted.get(at) != false { reply.add("{quoted(paragraph)}\n\n") }
    if is_answered[at] { reply.add("Answer {at}.\n\n") }
  }

  letter = paragraphs.join("\n\n")
  messages = [mail("Mom", 1, letter), mail("Ann", 2, reply)]
  expect bodies(messages)[0] == letter
  expect not manuscript_of(messages).contains("Recurring signatures")
}

test "nor does being quoted with a change" {
  letter = "{packing}\n\nHere is the cake.\n\n----------\nBeat three eggs."
  reply = "Yum.\n\n{quoted(letter.replace("cake.", "cake. AT LAST"))}"
  expect bodies([mail("Mom", 1, letter), mail("Ann", 2, reply)])[0] == letter
}

type Treatment = kept | dropped | changed | answered

test "whatever is done to the rest of a quotation, one whole sentence ties it to its letter" (
  treatments: [Treatment; 4],
) {
  paragraphs = ["Dear Ann,", packing, "Here is the cake.", "It keeps a week."]
  ending = "----------\nBeat three eggs."
  var altered = ""
  for at, paragraph in paragraphs {
    altered.add(match treatments[at] {
      :answered => "{paragraph}\n\nANSWER {at}\n\n"
      :changed if paragraph != packing => "{paragraph} CHANGE {at}\n\n"
      :dropped if paragraph != packing => ""
      else => "{paragraph}\n\n"
    })
  }

  letter = "{paragraphs.join("\n\n")}\n\n{ending}"
  reply = "Yum.\n\n{quoted(altered + ending)}"
  expect bodies([mail("Mom", 1, letter), mail("Ann", 2, reply)])[0] == letter
}

test "a signature recurs if one of its two letters is lost" {
  expect bodies([
    mail("Mom", 1, "It snowed.\n--\nMargaret Hale"),
    mail("Ann", 2, "Good.\n> It thawed.\n> --\n> Margaret Hale"),
  ]) == ["It snowed.", "It thawed.", "Good."]
}

test "signatures are removed from rescued letters too" {
  expect bodies([
    mail("Mom", 1, "Oh.\n> I passed.\n>\n> Sent from my phone"),
    mail("Mom", 2, "Ah.\n> I failed.\n>\n> Sent from my phone"),
  ]) == ["I passed.", "Oh.", "I failed.", "Ah."]
}

test "a footer under a quotation isn't an answer" {
  expect bodies([
    mail("Mom", 1, "Coming?"),
    mail("Ann", 2, "Yes.\n> Coming?\n\n__________\nWin a car!"),
  ])[1] == "Yes.\n\n[Quotation: see letter 1.]\n\n__________\nWin a car!"
}

test "an answer stays, even if it's the same as a signature" {
  signed = List.filled_by(3, at => mail("Mom", at + 1, "Day {at} was cold.\n\n555-123-4567"))
  expect bodies(signed + [mail("Mom", 9, "> Your number?\n555-123-4567")]).last()
    == "> Your number?\n\n555-123-4567"
}

const address = "Ann Hale\n12 Elm St.\nSpringfield, IL\n555-123-4567"

// Returns what's printed of a letter from Ann, who has signed three others with this.
fn signed_with(signature: Str, letter: Str) -> Text {
  signed = List.filled_by(3, at => mail("Ann", at + 1, "Day {at} was cold.\n\n{signature}"))
  printed(signed + [mail("Ann", 9, letter)]).last()?.body else panic("there are letters")
}

test "an address that's given as an answer isn't cut short" {
  letter = each("> Where do I send it?\n\n{address}", "Send it here:\n{address}")
  expect signed_with(address, letter) == letter
}

table Detail | text: Str {
  name       | "Ann Hale"
  street     | "12 Elm St."
  town       | "Springfield, IL"
  telephone  | "Home 555-123-4567"
  email      | "ann@example.org"
}

type Block = List<Detail> where 1 <= it.size <= 6

table Lead | text: Str {
  nothing  | ""
  question | "> Where do I send it?\n\n"
  colon    | "Send it here:\n"
  gap      | "Send it here:\n\n"
}

test "a block that's the point of a letter stays whole, and a device's line under it goes" (
  block: Block,
  lead: Lead,
  has_device: Bool,
) {
  lines = block.map(detail => detail.text).join("\n")
  device = if has_device { "\n{iphone}" } else { "" }
  expect signed_with(lines + device, "{lead.text}{lines}{device}") == "{lead.text}{lines}"
}

const selling =
  "We have finally agreed to sell the house on Alder Street, and the\nagent comes on Monday."

const packing = "Tell me which weekend you can come and help us pack the china."
const iphone = "Sent from my iPhone"
const mom_wrote = "On Mar 3, 2004, at 10:00 AM, Mom <mom@example.org> wrote:"

// Returns Ann's reply to Mom's letter about the house, which is the third letter.
fn reply_about_house(paragraphs: [Text], is_lost: Bool = false) -> Printed {
  var messages: List<Message> = [
    mail("Mom", 1, "The pond is frozen.\n\n{iphone}", subject: "Ice"),
    mail("Mom", 2, "It snowed again.\n\n{iphone}", subject: "Snow"),
    mail("Ann", 4, paragraphs.join("\n\n")),
  ]

  if not is_lost {
    messages.push(mail("Mom", 3, "{selling}\n\n{packing}\n\n{iphone}"))
  }

  printed(messages)[3]
}

test "an answer with only a quoted signature below it keeps its lines" {
  answered = [mom_wrote, quoted(selling), quoted(packing), "The second one."].join("\n\n")
  reply = reply_about_house([answered, quoted(iphone)], is_lost: each(false, true))
  expect reply.body == answered
  expect reply.note == "[Source: inbox, message 4. It quotes letter 3.]"
}

test "a quoted signature stays if it's answered between quoted lines" {
  signature = "--\nMargaret Hale 555-123-4567"
  reply = [
    mom_wrote,
    "> Call me soon.",
    "I will.",
    quoted(signature),
    "Is that number new?",
    "> P.S. Bring your own boxes.",
    "I have plenty.",
  ].join("\n\n")
  messages: List<Message> = [
    mail("Mom", 2, "It snowed again.\n\n{signature}", subject: "Snow"),
    mail("Mom", 3, "Call me soon.\n\n{signature}\n\nP.S. Bring your own boxes."),
    mail("Ann", 4, reply),
  ]

  expect bodies(messages)[2] == reply
  expect printed(messages)[2].note == "[Source: inbox, message 4. It quotes letter 2.]"
  expect manuscript_of(messages).ends_with("of the letters\n\n[Signature 1]\n{signature}\n")
}

test "a quoted signature is left out above the last answer, and at the foot of a reply" {
  whole = "{mom_wrote}\n{quoted("{selling}\n\n{packing}\n\n{iphone}")}"
  expect reply_about_house([whole, "The second one."]).body
    == "[Quotation: see letter 3.]\n\nThe second one."
  expect reply_about_house(["The second one.", whole]).body == "The second one."

  above = [mom_wrote, quoted(selling), "At last!", quoted(packing)].join("\n\n")
  expect reply_about_house([above, quoted(iphone), "The second one."]).body
    == "{above}\n\nThe second one."
}

test "an answered signature has > marks, even if it's the copy that's listed at the end" {
  reply = "> {iphone}\n\nSince when?\n\n> P.S. It froze."
  letters = printed([
    mail("Ann", 1, "> It thawed.\n> --\n{reply}"),
    mail("Mom", 2, "It thawed.\n--\n{iphone}\n\nP.S. It froze."),
    mail("Mom", 3, "It snowed.\n--\n{iphone}"),
  ])

  expect letters[0].body == "> It thawed.\n\n> --\n> {iphone}\n\nSince when?"
  expect letters[0].note == "[Source: inbox, message 1. It quotes letter 2.]"
}

test "an answer inside a rescued letter keeps the signature above it, with its introduction" {
  lost = "Mom wrote:\n\n> {iphone}\n\nSince when?"
  expect reply_about_house(["Ha.", "Bob wrote:", quoted("{lost}\n\n> {iphone}")]).body == lost
}

test "an answer under a rule keeps its lines above a quoted signature" {
  answered = [quoted(selling), quoted(packing), "----------\nThe second one."].join("\n\n")
  expect reply_about_house([answered, quoted(iphone)]).body == answered
}

test "a footer among a quotation's signatures isn't an answer" {
  footer = "__________\nWin a car!"
  expect reply_about_house(["Yes.", quoted("{selling}\n\n{packing}\n\n{footer}\n\n{iphone}")]).body
    == "Yes.\n\n[Quotation: see letter 3.]\n\n+ __________\n+ Win a car!"
}

test "a change to the next quoted letter isn't an answer to the signature above it" {
  older = "{selling.replace("We have", "We")}\n\n{packing}"
  reply = reply_about_house(["Yes.", quoted("{packing}\n\n{iphone}"), mom_wrote, quoted(older)])

  expect reply.body.contains("\n+ We finally") and not reply.body.contains(iphone)
}

// Mom's signature is `above` and then `below`, and Ann writes between them.
fn reply_inside_signature(above: Str, below: Str) -> Text {
  bodies([
    mail("Mom", 1, "It snowed again.\n\n{above}\n{below}", subject: "Snow"),
    mail("Mom", 2, "{packing}\n\n{above}\n{below}"),
    mail("Ann", 3, "{quoted("{packing}\n\n{above}")}\n\nIs that number new?\n\n{quoted(below)}"),
  ])[2]
}

test "an answer in the middle of a signature keeps its lines" {
  expect reply_inside_signature("--\nHale 555-123-4567", "\nBloom where you are planted.")
    == "> {packing}\n\n> --\n> Hale 555-123-4567\n\nIs that number new?\n\n+ Bloom where you are planted."
  expect reply_inside_signature("--\nHale 555-123-4567", "12 Elm St.")
    == "> {packing}\n\n+ --\n+ Hale 555-123-4567\n\nIs that number new?\n\n+ 12 Elm St."
}
