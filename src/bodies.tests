import ./mailboxes { Message }
import ./samples { bodies, farm, farm_letter, mail, margaret_wrote, piano, printed, quoted, sold }

const questions =
  "Did you find the photographs in the attic?\n\nIs the piano still in tune after all these years?"

fn reply_to_questions(reply: Str) -> Text {
  bodies([mail("Mom", 1, questions), mail("Ann", 2, reply)])[1]
}

test "a rewrapped quotation is removed with its introduction, and the note says where it is" {
  letters = printed([
    mail("Mom", 1, questions),
    mail("Ann", 2, """
      Yes to both.

      On 1 March 2004, Mom wrote:
      > Did you find the
      > photographs in the attic? Is the piano still
      > in tune after all these years?
      """),
  ])

  expect letters.map(letter => letter.body) == [questions, "Yes to both."]
  expect letters[1].note == "[Source: inbox, message 2. It quotes letter 1.]"
}

test "inline answers keep their questions, and the rest of the quotation goes" {
  expect reply_to_questions("""
    Mom wrote:
    > Did you find the photographs in the attic?
    All but one.
    > Is the piano still in tune after all these years?
    """)
    == "Mom wrote:\n\n> Did you find the photographs in the attic?\n\nAll but one."
}

test "a reply under a whole letter keeps only its questions" {
  letter =
    "Dear Ann,\n\nThe snow is up to the sills, and we have seen nobody all week.\n\n{questions}"
  expect bodies([mail("Mom", 1, letter), mail("Ann", 2, "{quoted(letter)}\n\nYes.")])[1]
    == "[Quotation: see letter 1.]\n\n{quoted(questions).replace("\n> \n", "\n\n")}\n\nYes."
}

test "a quoted paragraph with one word changed is kept" {
  expect reply_to_questions("Yes.\n\n{quoted(questions.replace("Did you", "Did we"))}")
    == "Yes.\n\n+ Did we find the photographs in the attic?\n\n[Quotation: see letter 1.]"
}

test "answers that are typed into an unmarked quotation are printed once, with their questions" {
  header = "-----Original Message-----\nFrom: Mom"
  answered = "See below.\n\n{header}\n\n{questions.replace("?", "?\n\nYES")}"
  letters = bodies([
    mail("Mom", 1, questions),
    mail("Ann", 2, answered),
    mail("Mom", 3, "Good.\n\n{quoted(answered)}"),
    mail("Bob", 4, answered),
  ])

  expect letters[1] == """
    See below.

    -----Original Message-----

    From: Mom

    > Did you find the photographs in the attic?

    + YES

    > Is the piano still in tune after all these years?

    + YES
    """

  expect letters[2] == "Good." and letters[3] == letters[1]
}

test "a forward with no comment points to the letter" {
  expect reply_to_questions(quoted(questions)) == "[Quotation: see letter 1.]"
}

test "an introduction that names someone else is kept" {
  expect reply_to_questions("Look.\n\nJoe wrote:\n{quoted(questions)}")
    == "Look.\n\nJoe wrote:\n\n[Quotation: see letter 1.]"
}

fn reply_to_farm(introduction: Str) -> Text {
  bodies([farm_letter(), mail("Ann", 4, "Yes.\n\n{introduction}\n{quoted(farm)}")])[1]
}

const outlook_headers = "Sent: Wednesday, March 03, 2004 10:00 AM\nTo: Bob\nSubject: Farm"

test "a nickname doesn't keep an introduction, unless it could be the sender's own words" {
  expect reply_to_farm(
    each(
      "On Wed, Mar 3, 2004 at 10:00 AM, Mom <mom@example.org> wrote:",
      "-----Original Message-----\nFrom: Grandma Hale [mailto:mom@example.org]\n{outlook_headers}",
      "--- Mom <mom@example.org> wrote:",
    )
  ) == "Yes."

  expect reply_to_farm("Thanks Mom <mom@example.org> wrote:")
    == "Yes.\n\nThanks Mom <mom@example.org> wrote:\n\n[Quotation: see letter 1.]"
}

// The writer goes where the * is.
table Frame   | text: Str                                    | sets_off_name: Bool {
  dated       | "On Wed, Mar 3, 2004 at 10:00 AM, * wrote:"  | true
  wrapped     | "On Wed, Mar 3, 2004 at 10:00 AM,\n* wrote:" | true
  no_comma    | "On Wed, Mar 3, 2004 at 10:00 AM * wrote:"   | true
  no_year     | "On Wednesday, * wrote:"                     | true
  typed_time  | "At 10:30 * wrote:"                          | false
  dashed      | "--- * wrote:"                               | true
  dashed_date | "--- On Wed, 3/3/04, * wrote:"               | true
  headers     | "From: *\n{outlook_headers}"                 | true
  bare        | "* wrote:"                                   | false
  bullet      | "- * wrote:"                                 | false
}

table Writer    | text: Str                                    | is_nickname: Bool {
  one_word      | "Mom <mom@example.org>"                      | true
  three_words   | "Grandma Peggy O'Hara <MOM@example.org>"     | true
  in_quotes     | "\"Hale, Grandma\" [mailto:mom@example.org]" | true
  no_space      | "Mom<mom@example.org>"                       | true
  four_words    | "Dear Old Grandma Hale <mom@example.org>"    | false
  no_address    | "Grandma Hale"                               | false
  other_address | "Mom <rose@example.org>"                     | false
  more_after    | "Mom <mom@example.org> THANKS"               | false
}

test "an unfamiliar name goes just if it's short, is set off, and has the sender's address" {
  (frame, writer) = (each(Frame.all), each(Writer.all))
  introduction = frame.text.replace("*", writer.text)
  expect reply_to_farm(introduction)
    == if frame.sets_off_name and writer.is_nickname {
      "Yes."
    } else {
      "Yes.\n\n{introduction}\n\n[Quotation: see letter 1.]"
    }
}

test "an introduction with a nickname still stays for any other reason" {
  mom = "Mom <mom@example.org>"
  expect reply_to_farm("On 1 March 2004, {mom} wrote:").contains(mom)
  expect reply_to_farm("--- {mom} wrote:\n> Do you want the piano?\nYes.").contains(mom)
  expect reply_to_farm("Thanks {mom} wrote:\n{quoted("From: {mom}\n{outlook_headers}")}")
    .contains("Thanks")
}

test "writing the same words again doesn't make them a quotation" {
  expect reply_to_questions(questions) == questions
}

test "writing that runs into an introduction stays in its letter" {
  own = each("On 9 May we sail.\n", "On 9 May 2004.\n", "Not me. ", "YES! ")
  reply = reply_to_questions("{own}Mom <mom@example.org> wrote:\n{quoted(questions)}")
  expect reply.starts_with(own.trim())
}

test "what's typed between an attribution and its marked lines is the sender's" {
  reply = """
    On 1 March 2004 at 9:05, Mom wrote:

    Hi Mom, answers below.

    > Did you find the photographs in the attic?

    All but one.
    """

  expect bodies([mail("Mom", 1, questions), mail("Ann", 2, reply)]) == [questions, reply]
}

test "it's still the sender's when a greeting is above the attribution" {
  news = "I am expecting a baby in October, and you are the first to know."
  reply = mail("Ann", 4, "Hi Mom,\n\n{margaret_wrote}\n{news}\n\n{quoted(farm)}")
  letters = printed([farm_letter(), reply])
  expect letters.map(letter => letter.body) == [farm, "Hi Mom,\n\n{news}"]
  expect letters[1].note == "[Source: inbox, message 4. It quotes letter 1.]"
}

table Opening | text: Str                      | is_greeting: Bool {
  one_word    | "Mom,"                         | true
  five_words  | "Dear Mom, Dad and Rose,"      | true
  spaced      | "  Hi Mom,\u{a0}"              | true
  six_words   | "Dear Mom, Dad and Aunt Rose," | false
  no_comma    | "Hi Mom!"                      | false
  two_lines   | "Hi Mom,\nHi Dad,"             | false
  twice       | "Hi Mom,\n\nHi Dad,"           | false
}

// These are ways for Bob to quote a letter of Ann's that's lost.
table Relay | introduction: Str | is_marked: Bool {
  bare      | ""                | true
  named     | "Ann wrote:\n"    | true
  outlook   | "-----Original Message-----\nFrom: Ann\n\n" | false
}

test "what's typed under an attribution is the sender's just if at most a greeting is above it" {
  opening = each(Opening.all)
  news = "I am expecting a baby in October, and you are the first to know."
  body = "{opening.text}{each("\n", "\n\n")}{margaret_wrote}\n{news}\n\n{quoted(farm)}"

  var messages: List<Message> = if each(true, false) { [farm_letter()] } else { [] }
  messages.push(
    if each(true, false) {
      mail("Ann", 4, body)
    } else {
      relay = each(Relay.all)
      mail(
        "Bob",
        5,
        "Well!\n\n{relay.introduction}{if relay.is_marked { quoted(body) } else { body }}",
      )
    }
  )

  letters = printed(messages).filter(letter => letter.body.contains(news))
  expect letters.size == 1
  expect letters[0].body.starts_with(opening.text) == opening.is_greeting
  expect letters[0].heading.contains("Margaret") != opening.is_greeting
}

test "an iPhone's attribution is inside the marks, and adds none to its lines" {
  answers = "> {samples.sold}\n\nGood for you.\n\n> {samples.piano}\n\nYes please."
  letters = printed([farm_letter(), mail("Ann", 4, "> {margaret_wrote}\n>\n{answers}")])
  expect letters.map(letter => letter.body) == [farm, "{margaret_wrote}\n\n{answers}"]
  expect letters[1].note == "[Source: inbox, message 4. It quotes letter 1.]"
}

test "someone's own arrows aren't quotation marks" {
  picnic = "The picnic is on Sunday, at the lake behind the mill.\n\n>>> BRING A DISH <<<\n\nSee you there."
  ann_wrote = "On Thu, Mar 4, 2004 at 10:00 AM, Ann <ann@example.org> wrote:"
  reply = "I will bring beans.\n\n{ann_wrote}\n{quoted(picnic)}"
  expect bodies([mail("Ann", 4, picnic), mail("Bob", 5, reply)]) == [picnic, "I will bring beans."]
}

test "words that pass for part of an introduction aren't lost with it" {
  (own, introduction) = each(
    ("The baby is a girl", "* Mom <mom@example.org> wrote:"),
    ("On Friday, 5 March 2004 the train leaves", "*\nMom <mom@example.org> wrote:"),
    ("At 10:30", "*\nMom <mom@example.org> wrote:"),
    ("See below", "-----Original Message-----\nFrom: Mom\nTo: Ann\n*\nSubject: News"),
  )

  reply = reply_to_questions("{introduction.replace("*", own)}\n{quoted(questions)}")
  expect reply.contains(own)
}
