import ./lines { lines_of }
import ./mailboxes { Message }
import ./samples { mail, printed, quoted, story }

fn found(text: Str) -> Text {
  Introduction { label, line_count, .. } =
    at_start(lines_of(text), is_under_banner: false) else return "none"
  "{line_count}|{label.writer}|{label.date.text}|{label.recipients}|{label.subject}"
}

test "attributions" {
  expect found("On Wed, Mar 3, 2004 at 10:32 AM, Ann <a@x.org> wrote:")
    == "1|Ann <a@x.org>|Wed, Mar 3, 2004 at 10:32 AM||"
  expect found("On Mar 3, 2004 at 9:05 PM Ann Hale <\na@x.org> wrote:")
    == "2|Ann Hale <a@x.org>|Mar 3, 2004 at 9:05 PM||"
  expect found("On 3 March 2004, May Hale wrote:") == "1|May Hale|3 March 2004||"
  expect found("--- On Mon, 3/1/04, Jan wrote:") == "1|Jan|Mon, 3/1/04||"
  expect found("At 10:32 AM 3/1/2004 -0500, you wrote:") == "1||10:32 AM 3/1/2004 -0500||"
  expect found("In a message dated 3/1/04 9:05:00 PM Eastern Standard Time,\na@x.org writes:")
    == "2|a@x.org|3/1/04 9:05:00 PM Eastern Standard Time||"
  expect found("--- Bob and Ann <a@x.org> wrote:") == "1|Bob and Ann <a@x.org>|||"
}

test "a name may have titles, initials or a few words in lower case" {
  name = each(
    "Mrs. A.J. Hale",
    "John F. Hale Jr. <a@x.org>",
    "the Hale family <a@x.org>",
    "ann hale <a@x.org>",
  )
  expect found("On 3 March 2004, {name} wrote:") == "1|{name}|3 March 2004||"
}

// The name goes where the * is.
const frames = ["* wrote:", "--- * <a@x.org> wrote:", "On 3 March 2004, *<a@x.org> wrote:"]
const quotes = [(`"`, `"`), ("'", "'"), ("“", "”"), ("‘", "’")]

fn is_read_whole(name: Str, frame: Str) -> Bool {
  found(frame.replace("*", name)).starts_with("1|{name}")
}

test "a shortened first name doesn't end a sentence" {
  short = each("Wm.", "Chas.", "Geo.", "Jas.", "Robt.", "Thos.")
  name = each("* Hale", "Mrs. * Hale", "* F. Hale", "Ann and * Hale").replace("*", short)
  expect is_read_whole(name, each(frames))
}

test "a full stop ends a sentence just if it's outside a name's quotation marks" {
  (open, close) = each(quotes)
  frame = each(frames)
  inside = each("(Prof. M. Hale)", "(Hale, Marg. Ann)", "Ann (Gov. Jr.) Hale", "(Maj. O'Hara)")
  expect is_read_whole(inside.replace("(", open).replace(")", close), frame)

  outside = each("Done. (Ann Hale)", "(Ann) Agreed. (Bob)", "(Done. Ann O'Hara", "(Yes! Ann)")
  expect found(frame.replace("*", outside.replace("(", open).replace(")", close))) == "none"
}

test "a writer may be called June" {
  expect found("On 2004-03-14 10:00 AM, June Hale wrote:") == "1|June Hale|2004-03-14 10:00 AM||"
}

test "a time zone isn't part of a name" {
  expect found("On 3 Mar 2004 10:00:00 +0100 (CET), Ann <a@x.org> wrote:")
    == "1|Ann <a@x.org>|3 Mar 2004 10:00:00 +0100 (CET)||"
}

test "any date parts from any name where the mail program joined them" {
  day = each(
    "Monday",
    "3 May",
    "May 3",
    "3rd May",
    "Mon, May 3, 2004",
    "May 2004",
    "5/3/04",
    "2004-05-03",
    "03.05.2004",
    "3-May-04",
  )
  date = day + each(
    "",
    " 10:00",
    ", at 10:00 AM",
    " at 10",
    " 10:00 CET",
    " 10:00 PM AEDT",
    " 10:00 -0800 (PST)",
    " 10:00 GMT+01:00",
  )
  name = each("Jan", "June Hale", "April <a@x.org>", "Marc", "Ann May", "HALE, ANN")
  expect found("On {date}, {name} wrote:") == "1|{name}|{date}||"
}

test "someone's own words aren't taken for an introduction" {
  expect found(
    each(
      "On 3 March 1944, after the funeral, your aunt wrote:",
      "This is what Grandpa wrote:",
      "On Monday\nOn 3 March 2004, Ann wrote:",
      "On Monday. Love, Bob\nAnn <a@x.org> wrote:",
      "Love,\nBob\nAnn wrote:",
      "On 9 May, we sail\nAnn <a@x.org> wrote:",
      "On 9 May at the old station\nAnn <a@x.org> wrote:",
      "On 9 May 2004.\nAnn <a@x.org> wrote:",
      "Not me. Ann <a@x.org> wrote:",
      "YES! Ann wrote:",
      "From: Ann\nTo: Everyone\nDate: Saturday at 3",
      "__________",
    )
  ) == "none"
}

test "banners and headers" {
  expect found("-----Original Message-----") == "1||||"
  expect found("Begin forwarded message:") == "1||||"
  expect found(
    "_________\n*From:* Ann\nSent: 3 March 2004\nTo: Bob;\nJoe\nCc: Mom\nSubject: Hi\nDate: Saturday"
  ) == "7|Ann|3 March 2004|Bob; Joe, Mom|Hi"
}

// These could each be part of a date, a name or an address list.
table Word | text: Str {
  on       | "On"
  at       | "At"
  weekday  | "Friday"
  day      | "9"
  month    | "May,"
  time     | "10:30"
  name     | "Rose"
  thanks   | "Thanks"
  plain    | "tonight"
}

type Words = List<Word> where 1 <= it.size <= 6

// The sender's words go where the * is.
table Slip      | text: Str {
  before_name   | "* Mom <mom@example.org> wrote:"
  before_word   | "* Mom wrote:"
  before_domain | "* mom@example.org wrote:"
  above_name    | "*\nMom <mom@example.org> wrote:"
  above_date    | "*\nOn 1 March 2004, Mom wrote:"
  among_headers | "-----Original Message-----\nFrom: Mom\nTo: Ann\n*\nSubject: News"
}

test "what's typed beside an introduction is in each letter that has it" (
  words: Words,
  slip: Slip,
  has_references: Bool,
) {
  // "On Friday Mom wrote:" is all a label, whoever typed it.
  is_date = words[0] is :on | :at and words[1..].all(word => word is not :name | :thanks | :plain)
  if is_date and slip is :before_name | :before_word | :before_domain { return }

  // In "On 9 May, Thanks Mom <mom@example.org> wrote:", a name of up to three words is a nickname.
  if words[0] is :on | :at and words.find_where(word => word is :month) is some(month) {
    is_dated = words[1..month].all(word => word is not :name | :thanks | :plain)
    name_size = words.size - month - 1 + if slip is :before_name { 1 } else { 0 }
    if is_dated and name_size <= 3 and slip is :before_name | :before_domain { return }
  }

  own = words.map(word => word.text).join(" ")
  original = Message { ..mail("Mom", 1, story(0)), id: "<1@example.org>" }
  references: List<Text> = if has_references { [original.id] } else { [] }
  body = "{slip.text.replace("*", own)}\n{quoted(story(0))}"
  letters = printed([
    original,
    Message { ..mail("Ann", 2, body), references },
    Message { ..mail("Bob", 3, body), references },
  ])

  // Among unmarked headers, it's inside the quotation, and so may be rescued with that.
  rescued = letters.filter(letter => letter.title.contains("RESCUED")).map(letter => letter.body)
  for sender in ["Ann", "Bob"] {
    letter = letters.first_where(each => each.heading.contains("From: {sender}"))
    expect letter?.body.contains(own) == true
      or (slip is :among_headers and rescued.any(text => text.contains(own)))
  }
}
