import ./mailboxes { Message }
import ./samples { bodies, mail, manuscript_of }

const news =
  "We have had snow up to the sills all week, and have seen nobody but the man who brings the oil."

const questions = [
  "Who can come to the reunion at the lake on Saturday?",
  "Can anyone drive?",
  "Somebody has to bring the folding chairs down from the attic.",
]

fn headers(writer: Str) -> Text { "-----Original Message-----\nFrom: {writer}" }

fn paragraphs(texts: [Text]) -> Text { texts.join("\n\n") }

type Question = Int where 0 <= it < 3

data Reply {
  to: u8,  // any earlier message
  answers: [Bool; 3],
  cuts: Question?,  // It's left out of this copy, with its answers.
  has_own_words: Bool,
}

type Replies = List<Reply> where it.size <= 6

// A message's text down to Mom's questions, and each question with the answers under it.
data Draft { top: Text, sections: List<List<Text>> }

// Everyone types their answers into Mom's letter, at the foot of the message that they reply to.
fn conversation(replies: [Reply], answer: fn(Int) -> Text) -> List<Message> {
  var drafts: List<Draft> = [
    Draft { top: news, sections: questions.map(question => List.filled(1, copy question)) },
  ]
  var references: List<List<Text>> = [[]]
  for at, reply in replies {
    to = Int(reply.to) % drafts.size
    var draft = copy drafts[to]
    own = if reply.has_own_words { "See below.\n\n" } else { "" }
    draft.top = "{own}{headers("Hale{to}")}\n\n{draft.top}"
    if reply.cuts is some(question) { draft.sections[question].clear() }
    for question, edit section in draft.sections {
      if reply.answers[question] and not section.is_empty() { section.push(answer(at)) }
    }

    drafts.push(draft)
    references.push(["<{to}>"])
  }

  List.filled_by(drafts.size, at => {
    body = paragraphs(
      [copy drafts[at].top] + drafts[at].sections.flat_map(section => section) + ["Love, Mom"]
    )
    Message { ..mail("Hale{at}", at + 1, body), id: "<{at}>", references: references[at] }
  })
}

test "an answer reads the same whoever else has used its words, and is marked + just once" (
  replies: Replies,
) {
  var expected = manuscript_of(conversation(replies, at => "Yes{at}"))
  for at, reply in replies {
    expect expected.count("+ Yes{at}") <= reply.answers.count(is_given => is_given)
    expected = expected.replace("Yes{at}", "Yes")
  }

  expect manuscript_of(conversation(replies, _ => "Yes")) == expected
}

const come = "Ann, can you come to the reunion on Saturday?"
const drive = "Bob, can you drive your father to the hospital on Monday?"

// Mom writes `letter`, and Ann types into it. Returns what's marked + in Bob's reply to Ann, under
// the paragraph above each. A / stands between paragraphs.
fn added_by_bob(letter: Str, anns_copy: Str, bobs_copy: Str) -> List<Text> {
  top = "Mine is below./{headers("Mom")}"
  texts = [copy letter, "{top}/{anns_copy}", "Added mine./{headers("Ann")}/{top}/{bobs_copy}"].map(
    text => text.replace("/", "\n\n")
  )
  letters = bodies([mail("Mom", 3, texts[0]), mail("Ann", 4, texts[1]), mail("Bob", 5, texts[2])])
  expect letters.size == 3
  exchanges(letters[2])
}

fn exchanges(body: Str) -> List<Text> {
  shown = body.split_text("\n\n")
  var found = List<Text>()
  for at, paragraph in shown {
    if paragraph.starts_with("+ ") {
      found.push(samples.plain_words("{shown[at - 1]} {paragraph}").trim())
    }
  }

  found
}

test "two questions in one paragraph each keep their own answer" {
  expect added_by_bob(
    "{come} {drive}",
    "{come}/Yes/{drive}",
    each("{come}/Yes/{drive}/Yes", "{drive}/Yes"),
  ) == ["{drive} Yes"]
  expect added_by_bob(
    "{drive} {come}",
    "{drive} {come}/Yes",
    each("{drive}/Yes/{come}/Yes", "{drive}/Yes"),
  ) == ["{drive} Yes"]
}

test "so do two questions that were themselves typed in" {
  expect added_by_bob(news, "{news}/{drive}/{come}/Yes", "{news}/{drive}/Yes/{come}/Yes")
    == ["{drive} Yes"]
}

test "an answer that's quoted again isn't repeated, though its question is cut or changed" {
  letter = "Dear all,/{drive}/{come} It is at noon./Love, Mom"
  above = each(
    "Dear all,/{drive} {come}/It is at noon.",
    "Dear all,/{drive}/{come}",
    "Dear all,/{drive}/[snip]",
    "Dear all,/{drive}/{come} It is at noon./Me too.",
  )

  expect not added_by_bob(letter, letter.replace("/Love", "/Yes/Love"), "{above}/Yes/Love, Mom")
    .any(exchange => exchange.ends_with("Yes"))

  expect added_by_bob(
    "Dear all,/{come}/{drive}",
    "Dear all,/{come}/Yes/{drive}",
    "{each("", "Dear all,/")}Yes/{drive}",
  ) == []
}

// Mom's letter, with a mark before her own paragraphs, and each answer under its question.
fn answered(mark: Str, answers: [(Int, Str)]) -> Text {
  var texts: List<Text> = ["{mark}{news}"]
  for at, question in questions {
    texts.push("{mark}{question}")
    for (under, answer) in answers {
      if under == at { texts.push(answer) }
    }
  }

  paragraphs(texts + ["{mark}Love, Mom"])
}

test "an answer isn't taken for one to another question, that's printed as part of a letter" {
  (hers, his) = (each(0..3), each(0..3))
  if hers == his { return }

  // Ann's is her own writing, or else it's in the rescued copy of Mom's letter.
  is_lost = each(false, true)
  manuscripts = ["Yes", "Yep"].map(
    word => manuscript_of(
      if is_lost {
        [
          mail("Ann", 4, "{headers("Mom")}\n\n{answered("", [(hers, "Yes")])}"),
          mail("Bob", 5, "{headers("Mom")}\n\n{answered("", [(his, word)])}"),
        ]
      } else {
        [
          mail("Mom", 3, answered("", [])),
          mail("Ann", 4, "Mine is below.\n\n{answered("> ", [(hers, "Yes")])}"),
          mail(
            "Bob",
            5,
            "{headers("Ann")}\n\nMine is below.\n\n{answered("> ", [(hers, "Yes"), (his, word)])}",
          ),
        ]
      }
    )
  )

  expect manuscripts[1].contains("+ Yep")
  expect manuscripts[0] == manuscripts[1].replace("Yep", "Yes")
}

test "questions that are answered out of order are still the letter's own" {
  reply = "> {questions[1]}\n\nI can.\n\n> {questions[0]}\n\nAll of us."
  expect bodies([mail("Mom", 3, answered("", [])), mail("Ann", 4, reply)])[1] == reply
}
