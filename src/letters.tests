import ./mailboxes { Message }
import ./samples { bodies, mail, printed }

const news = "The baby came at four this morning.\n\nWe are calling her Rose, after your mother."

const quoted_news =
  "> The baby came at four this morning.\n>\n> We are calling her Rose, after your mother."

test "a letter that's only in a reply is rescued, labeled and put at its own date" {
  letters = printed([
    mail("Bob", 2, "Any word?"),
    mail("Bob", 5, "Still nothing?"),
    mail(
      "Mom",
      9,
      "Wonderful!\n\nOn Wed, Mar 3, 2004 at 9:05 AM, Ann <a@x.org> wrote:\n{quoted_news}",
    ),
  ])

  expect letters.map(letter => letter.body) == ["Any word?", news, "Still nothing?", "Wonderful!"]
  expect letters[1].heading == "Letter 2 (RESCUED): Wednesday, 3 March 2004\nFrom: Ann <a@x.org>"
  expect letters[1].note
    == "[Source: rescued from a quotation in letter 4 (inbox, message 9). "
      + "The original wasn't found, so this may be only part of it. "
      + "It was introduced as \"On Wed, Mar 3, 2004 at 9:05 AM, Ann <a@x.org> wrote:\".]"
  expect letters[3].note == "[Source: inbox, message 9. It quotes letter 2.]"
}

fn rescued_title(introduction: Str) -> Text {
  printed([
    mail("Bob", 2, "Any word?"),
    mail("Mom", 9, "Oh!\n\n{introduction}\n{quoted_news}"),
  ])[1].title
}

test rescued_title {
  ""                             => "Letter 2 (RESCUED): Undated"
  "Ann wrote:"                   => "Letter 2 (RESCUED): Undated"
  "On Monday, Ann wrote:"        => "Letter 2 (RESCUED): Date uncertain (\"Monday\")"
  "On 3/4/2004, Ann wrote:"      => "Letter 2 (RESCUED): Date uncertain (\"3/4/2004\")"
  "On March 3, Ann wrote:"       => "Letter 2 (RESCUED): Date uncertain (\"March 3\")"
  "On 9 March 2004, Ann wrote:"  => "Letter 2 (RESCUED): Tuesday, 9 March 2004"
  "On 10 March 2004, Ann wrote:" => "Letter 2 (RESCUED): Wednesday, 10 March 2004"
}

test "the fullest copy is rescued once, and goes before the first letter that quotes it" {
  expect bodies([
    mail("Bob", 2, "> calling her Rose\nA fine name."),
    mail("Mom", 3, "Oh!\n\n{quoted_news}"),
    mail("Joe", 4, "Hooray.\n\n{quoted_news}"),
  ]) == [news, "> calling her Rose\n\nA fine name.", "Oh!", "Hooray."]
}

test "it goes before a lost letter that quotes it too" {
  expect bodies([
    mail("Bob", 2, "Quite.\n\nJoe wrote:\n> A fine name.\n>> calling her Rose"),
    mail("Mom", 3, "Oh!\n\n{quoted_news}"),
  ]) == [news, "A fine name.", "Quite.", "Oh!"]
}

test "a lost letter's answers keep their lines, though another copy has only the answers" {
  (first, second) = each((2, 3), (3, 2))
  expect bodies([
    mail("Mom", 1, "When?\n\nWhere?"),
    mail("Bob", first, "Good.\n\nAnn wrote:\n> Today.\n>\n> Here."),
    mail("Joe", second, "Fine.\n\nAnn wrote:\n>> When?\n> Today.\n>> Where?\n> Here."),
  ])[1] == "> When?\n\nToday.\n\n> Where?\n\nHere."
}

test "a lost conversation is rescued oldest first, with its own inline answers" {
  expect bodies([
    mail("Mom", 3, "Good.\n\nAnn wrote:\n> Bob wrote:\n>> When?\n> Today.\n>> Where?\n> Here."),
  ]) == ["When?\n\nWhere?", "Bob wrote:\n\n> When?\n\nToday.\n\n> Where?\n\nHere.", "Good."]
}

test "a lost reply that begins with its own quotation isn't printed as the next writer's" {
  lost = "> -----Original Message-----\n> From: Bob\n>> When?\n> Today."
  letters = printed([mail("Mom", 3, "Good.\n\n{lost}")])
  expect letters.map(letter => letter.body)
    == ["When?", "-----Original Message-----\n\nFrom: Bob\n\n> When?\n\nToday.", "Good."]
}

test "a forwarded letter takes its heading from its own headers" {
  forward =
    "--- Forwarded message ---\nFrom: Ann\nDate: 1 May 1999\nTo: Mom\nSubject: A girl\n\n{news}"
  expect printed([mail("Mom", 3, forward)]).map(letter => letter.heading)[0]
    == "Letter 1 (RESCUED): Saturday, 1 May 1999\nFrom: Ann\nTo: Mom\nSubject: A girl"
}

test "a lost letter's writer may have a full stop in their name" {
  (dashes, writer) = each(("", "Wm. Hale"), ("--- ", `"Prof. M. Hale" <mom@example.org>`))
  letters = printed([mail("Ann", 4, "Good for you.\n\n{dashes}{writer} wrote:\n> {samples.sold}")])
  expect letters.map(letter => letter.body) == [samples.sold, "Good for you."]
  expect letters[0].heading == "Letter 1 (RESCUED): Undated\nFrom: {writer}"
  expect letters[0].note.contains("It was introduced as \"{dashes}{writer} wrote:\".")
}

test "a short lost letter isn't mistaken for someone else's same words" {
  expect bodies([
    mail("Bob", 1, "Happy birthday!"),
    mail("Ann", 2, "Thanks.\n\nJoe wrote:\n> Happy birthday!"),
  ]) == ["Happy birthday!", "Happy birthday!", "Thanks."]
}

test "a date that only a shorter copy gives isn't thrown away" {
  expect bodies([
    mail("Mom", 3, "Oh!\n\n{quoted_news}"),
    mail("Joe", 4, "Hooray.\n\nOn 2 March 2004, Ann wrote:\n> The baby came"),
  ])[2] == "Hooray.\n\nOn 2 March 2004, Ann wrote:\n\n[Quotation: see letter 1.]"
}

test "nor is an uncertain date, when the rescued letter has none" {
  expect bodies([
    mail("Mom", 3, "Oh!\n\nAnn wrote:\n{quoted_news}"),
    mail("Joe", 4, "Hooray.\n\nOn 3/2/04, Ann wrote:\n> The baby came"),
  ])[2] == "Hooray.\n\nOn 3/2/04, Ann wrote:\n\n[Quotation: see letter 1.]"
}

test "a quoted letter that's all subject line isn't lost" {
  header = "From: Ann\nSent: 1 March 2004\nSubject: It's a girl!"
  expect bodies([mail("Mom", 3, "Oh!\n\n{header}")]) == ["Oh!\n\n{header}"]
}

test "a few words aren't traced to a letter that shared their subject long before" {
  between = List.filled_by(100, at => mail("Bob", 2, "Note {at}."))
  letters = printed([mail("Bob", 1, "Yes.")] + between + [mail("Ann", 3, "Good.\n> Yes.")])
  expect letters[101].title == "Letter 102 (RESCUED): Undated"
}

test "a lost letter isn't taken for a short one with the same greeting and ending" {
  letters = printed([
    mail("Mom", 1, "Dear Ann,\n\nSee you.\n\nLove, Mom"),
    mail("Ann", 2, "Oh!\n\nMom wrote:\n> Dear Ann,\n>\n> The dog is home.\n>\n> Love, Mom"),
  ])

  expect letters.map(letter => letter.title.contains("RESCUED")) == [false, true, false]
}

test "a lost letter isn't taken for a note of a few words that it happens to have" {
  lost = "Your father fell off the ladder.\n\nHe will be fine. I love you."
  expect bodies([
    mail("Mom", 3, "I love you."),
    mail("Ann", 5, "Oh!\n\nOn 4 March 2004, Mom wrote:\n{samples.quoted(lost)}"),
  ]) == ["I love you.", lost, "Oh!"]
}

type NoteSize = Int where 1 <= it <= 7

table Gap   | text: Str {
  space     | " "
  paragraph | "\n\n"
}

test "a short note is quoted only where the quotation begins with it, or the reply is to it" (
  size: NoteSize,
  before: Gap,
  after: Gap?,
) {
  note = "Give my love to all the children".words().list()[..size].join(" ")
  rest = if after is some(gap) { "{gap.text}He is home now." } else { "" }
  text = "Your father fell today.{before.text}{note}{rest}"
  original = Message { ..mail("Mom", 3, note), id: "<1@example.org>" }
  reply = mail("Ann", 5, "Oh!\n\nMom wrote:\n{samples.quoted(text)}")
  expect bodies([original, reply]) == [note, text, "Oh!"]

  if size > 2 {
    answered = mail("Ann", 5, "Mom wrote:\n{samples.quoted("{note}{before.text}I will.")}")
    expect printed([original, answered]).size == 2
    expect printed([original, Message { ..reply, references: [original.id] }]).size == 2
  }
}

test "a lost letter isn't taken for one on another subject that ends in the same way" {
  blessing = "May the road rise to meet you, and the wind be always at your back."
  letters = printed([
    mail("Mom", 1, "Safe trip. {blessing}", subject: "Paris"),
    mail("Ann", 2, "Thanks!\n\nMom wrote:\n> Good luck. {blessing}", subject: "Re: Exams"),
  ])

  expect letters.map(letter => letter.title.contains("RESCUED")) == [false, true, false]
}

test "a short quotation is traced by its reply's references, even under another subject or name" {
  original = Message { ..mail("Bob", 1, "Yes.", subject: "Party"), id: "<1@example.org>" }
  reply = mail("Ann", 2, "Good.\n\n{each("Bob", "Dad")} wrote:\n> Yes.", subject: "Cake")
  expect bodies([original, Message { ..reply, references: [original.id] }]) == ["Yes.", "Good."]
  expect bodies([original, reply]) == ["Yes.", "Yes.", "Good."]
}
