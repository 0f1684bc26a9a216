import ./samples { bodies, iphone, mail, manuscript_of, packing, printed, quoted }

// Returns what's left of an ending that this many letters have.
fn left_of(ending: Str, letters: Int) -> Text {
  messages =
    List.filled_by(letters, at => mail("Mom", at + 1, "It snowed on day {at} again.\n{ending}"))
  bodies(messages)[0].trim_prefix("It snowed on day 0 again.").trim()
}

test left_of {
  "Love, Mom\n-- \nMargaret Hale\n\nBloom where you are planted.", 2 => "Love, Mom"
  "-- \nMargaret Hale", 1                                 => "--\nMargaret Hale"
  "Mom\nSent from my iPad", 2                             => "Mom"
  "\n__________\n\nDo you Yahoo!? It is free.", 2         => ""
  "\nLove,\nMom\nMargaret Hale\n12 Elm St.", 3            => "Love,\nMom"
  "\nMargaret Hale\n555-123-4567\n\nSent from my iPad", 3 => ""
  "\nMargaret Hale\n555-123-4567", 2                      => "Margaret Hale\n555-123-4567"
  "\nAll my love,\nMom\n\n~ Life is short, eat dessert first! ~", 3 => "All my love,\nMom"
}

test "more than twelve lines under a divider stay, however often they recur" {
  expect left_of("--{"\nA line of verse.".repeat(11)}", 2) == ""
  expect left_of("--{"\nA line of verse.".repeat(12)}", 5) == "--{"\nA line of verse.".repeat(12)}"
}

test "personal endings stay, however often they recur" {
  ending = each(
    "Love,\nMom",
    "Mom",
    "Take care,\nUncle Bob",
    "I miss you every day.",
    "Call me on 555-123-4567",
    "Our new address:\n\n12 Elm St.\nSpringfield",
    "Love, Mom\n\nP.S. Wear a hat",
    "Margaret Hale\n555-123-4567\n\nThat is where to write.",
  )

  expect left_of("\n{ending}", 5) == ending
}

const farewell = "Give my love to the children, and write when you can.\n\nLove always,\nMom"

test "a signature recurs under a long farewell that never changes" {
  expect left_of("\n{farewell}\n--\nMargaret Hale", 2) == farewell
}

type Repeats = Int where 0 <= it <= 20

test "two letters make a signature, however alike they end, but one that's sent again doesn't" (
  repeats: Repeats,
  gap: Bool,
) {
  close = "{if gap { "\n" } else { "" }}{"Write soon.\n".repeat(repeats)}Mom."
  ending = "{close}\n\n--\nMargaret Hale"
  expect left_of(ending, 2) == close.trim()

  letter = "It snowed all day and all night, and the plow never came up our road.\n{ending}"
  resent = [letter, each("", "Sorry, here it is again.\n\n") + letter]
  expect bodies([mail("Mom", 1, resent[0]), mail("Mom", 2, resent[1])]) == resent
}

test "a signature is printed once at the end, and each letter's note names it" {
  messages = [
    mail("Mom", 1, "It snowed.\n-- \nMargaret Hale"),
    mail("Mom", 2, "It thawed.\n-- \nMargaret Hale\n\nP.S. It froze."),
    mail("Ann", 3, "Brr.\n\n> It snowed.\n> --\n> Margaret\n> Hale"),
  ]

  expect bodies(messages) == ["It snowed.", "It thawed.\n\nP.S. It froze.", "Brr."]
  expect printed(messages)[1].note == "[Source: inbox, message 2. Left out: signature 1.]"
  expect manuscript_of(messages).ends_with("of the letters\n\n[Signature 1]\n--\nMargaret Hale\n")
}

test "being quoted doesn't make a signature recur" {
  letter = "It snowed.\n\n--\nMargaret Hale"
  expect bodies([
    mail("Mom", 1, letter),
    mail("Ann", 2, "Brr.\n> It snowed.\n> --\n> Margaret Hale"),
  ]) == [letter, "Brr."]
}

test "nor does being quoted in part, or with answers between its lines" (
  is_quoted: [Bool; 3],
  is_answered: [Bool; 4],
) {
  paragraphs = [
    "Dear Ann,",
    "Here is the cake.",
    "It keeps a week.",
    "----------\nBeat three eggs.",
  ]
  var reply = ""
  for at, paragraph in paragraphs {
    if is_quoted.get(at) != false { reply.add("{quoted(paragraph)}\n\n") }
    if is_answered[at] { reply.add("Answer {at}.\n\n") }
  }

  letter = paragraphs.join("\n\n")
  messages = [mail("Mom", 1, letter), mail("Ann", 2, reply)]
  expect bodies(messages)[0] == letter
  expect not manuscript_of(messages).contains("Recurring signatures")
}

test "nor does being quoted with a change" {
  letter = "{packing}\n\nHere is the cake.\n\n----------\nBeat three eggs."
  reply = "Yum.\n\n{quoted(letter.replace("cake.", "cake. AT LAST"))}"
  expect bodies([mail("Mom", 1, letter), mail("Ann", 2, reply)])[0] == letter
}

type Treatment = kept | dropped | changed | answered

test "whatever is done to the rest of a quotation, one whole sentence ties it to its letter" (
  treatments: [Treatment; 4],
) {
  paragraphs = ["Dear Ann,", packing, "Here is the cake.", "It keeps a week."]
  ending = "----------\nBeat three eggs."
  var altered = ""
  for at, paragraph in paragraphs {
    altered.add(match treatments[at] {
      :answered => "{paragraph}\n\nANSWER {at}\n\n"
      :changed if paragraph != packing => "{paragraph} CHANGE {at}\n\n"
      :dropped if paragraph != packing => ""
      else => "{paragraph}\n\n"
    })
  }

  letter = "{paragraphs.join("\n\n")}\n\n{ending}"
  reply = "Yum.\n\n{quoted(altered + ending)}"
  expect bodies([mail("Mom", 1, letter), mail("Ann", 2, reply)])[0] == letter
}

test "a signature recurs if one of its two letters is lost" {
  expect bodies([
    mail("Mom", 1, "It snowed.\n--\nMargaret Hale"),
    mail("Ann", 2, "Good.\n> It thawed.\n> --\n> Margaret Hale"),
  ]) == ["It snowed.", "It thawed.", "Good."]
}

test "signatures are removed from rescued letters too" {
  expect bodies([
    mail("Mom", 1, "Oh.\n> I passed.\n>\n> Sent from my phone"),
    mail("Mom", 2, "Ah.\n> I failed.\n>\n> Sent from my phone"),
  ]) == ["I passed.", "Oh.", "I failed.", "Ah."]
}

test "a footer under a quotation isn't an answer" {
  expect bodies([
    mail("Mom", 1, "Coming?"),
    mail("Ann", 2, "Yes.\n> Coming?\n\n__________\nWin a car!"),
  ])[1] == "Yes.\n\n[Quotation: see letter 1.]\n\n__________\nWin a car!"
}

test "an answer stays, even if it's the same as a signature" {
  signed = List.filled_by(3, at => mail("Mom", at + 1, "Day {at} was cold.\n\n555-123-4567"))
  expect bodies(signed + [mail("Mom", 9, "> Your number?\n555-123-4567")]).last()
    == "> Your number?\n\n555-123-4567"
}

const address = "Ann Hale\n12 Elm St.\nSpringfield, IL\n555-123-4567"

// Returns what's printed of a letter from Ann, who has signed three others with this.
fn signed_with(signature: Str, letter: Str) -> Text {
  signed = List.filled_by(3, at => mail("Ann", at + 1, "Day {at} was cold.\n\n{signature}"))
  printed(signed + [mail("Ann", 9, letter)]).last()?.body else panic("there are letters")
}

test "an address that's given as an answer isn't cut short" {
  letter = each("> Where do I send it?\n\n{address}", "Send it here:\n{address}")
  expect signed_with(address, letter) == letter
}

table Detail | text: Str {
  name       | "Ann Hale"
  street     | "12 Elm St."
  town       | "Springfield, IL"
  telephone  | "Home 555-123-4567"
  email      | "ann@example.org"
}

type Block = List<Detail> where 1 <= it.size <= 6

table Lead | text: Str {
  nothing  | ""
  question | "> Where do I send it?\n\n"
  colon    | "Send it here:\n"
  gap      | "Send it here:\n\n"
}

test "a block that's the point of a letter stays whole, and a device's line under it goes" (
  block: Block,
  lead: Lead,
  has_device: Bool,
) {
  lines = block.map(detail => detail.text).join("\n")
  device = if has_device { "\n{iphone}" } else { "" }
  expect signed_with(lines + device, "{lead.text}{lines}{device}") == "{lead.text}{lines}"
}
