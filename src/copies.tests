import ./mailboxes { Message }
import ./samples {
  Printed, bodies, farm, farm_letter, long_answer, mail, of_family, piano, printed, question,
  quoted, sold,
}

const ann_wrote = "On Thu, Mar 4, 2004 at 10:00 AM, Ann Hale <ann@example.org> wrote:"
const never_liked = "I never liked that farm, to tell you the honest truth."
const yes_please = "Yes please, if Bob will bring it over in his truck."
const all_well = "We are all well here, and the children send their love."
const fullest = "{never_liked}\n\n{yes_please}\n\n{all_well}"

// A reply with a copy of Ann's lost letter.
fn reply_with(text: Str, day: Int) -> Message {
  mail("Bob", day, "Reply {day}.\n\n{ann_wrote}\n{quoted(text)}")
}

test "a shorter copy is rescued too, if only it has the lines that are answered" {
  shorter = "> {sold}\n\n{never_liked}\n\n> {piano}\n\n{yes_please}"
  letters = printed([farm_letter(), reply_with(fullest, 5), reply_with(shorter, 6)])
  expect letters.map(letter => letter.body) == [farm, fullest, shorter, "Reply 5.", "Reply 6."]
  expect letters[2].title == "Letter 3 (RESCUED): Thursday, 4 March 2004"
  expect letters[2].note.starts_with("[Source: rescued from a quotation in letter 5 ")
  expect letters[2].note.ends_with(" It quotes letter 1.]")
  expect letters[3].note == "[Source: inbox, message 5. It quotes letter 2.]"
  expect letters[4].note == "[Source: inbox, message 6. It quotes letter 3.]"
}

const long_news =
  "{sold}\n\nThey have two boys and a dog, and they mean to keep bees by the orchard."

// Says which of the copies, after the fullest, are rescued with it.
fn rescued_among(first: Str, others: [Str]) -> List<Text> {
  var messages: List<Message> = [mail("Mom", 3, "{long_news}\n\n{piano}"), reply_with(first, 5)]
  for at, other in others { messages.push(reply_with(other, 6 + at)) }
  printed(messages)
    .filter(letter => letter.title.contains("RESCUED"))[1..]
    .map(letter => letter.body)
}

test "a copy isn't rescued for lines that it wouldn't keep" {
  unanswered = each(
    "{yes_please}\n\n> {piano}",
    "{yes_please}\n\n> {piano}\n\n__________\nThe Hale family list",
  )
  expect rescued_among("{fullest} Write soon, all of you.", [unanswered]).is_empty()

  // Under the whole of a long letter, only its questions would stay.
  under_all = "{quoted("{long_news}\n\n{piano}")}\n\n{yes_please}"
  expect rescued_among("> {piano}\n\n{yes_please}\n\n{all_well}", [under_all]).is_empty()
  expect rescued_among(fullest, [under_all]).size == 1
}

test "lines that the fullest copy has, but leaves out, are still rescued with another" {
  under_all = "{quoted("{long_news}\n\n{piano}")}\n\n{fullest}"
  expect rescued_among(under_all, ["> {sold}\n\n{never_liked}\n\n> {piano}"])
    == ["> {sold}\n\n{never_liked}"]
}

test "a copy isn't rescued for being cut short, or for running its paragraphs together" {
  whole = "> {sold}\n\n{never_liked}\n\n> {piano}\n\n{yes_please}\n\n{all_well}"
  expect rescued_among(whole, [
    "> It has not been tuned\n> since you left.\n\nYes please, if Bob will bring it",
    "> {sold}\n\n{never_liked}\n{yes_please}",
  ]).is_empty()
}

test "an answer's lines may be in a copy that was rescued for words of its own" {
  news = "Rose has lost a tooth, and she wants you to know that it did not hurt at all."
  answered = "> {piano}\n\n{yes_please}"
  expect rescued_among("{fullest} {all_well}", [answered, "{answered}\n\n{news}"])
    == ["{answered}\n\n{news}"]
}

test "a reply under all of a shorter copy keeps it, as lines that were picked out" {
  shorter = "> {piano}\n\n{yes_please}\n\n{all_well} So does the cat."
  under = mail("Mom", 6, "{ann_wrote}\n{quoted(shorter)}\n\nGood.")
  letters = bodies([farm_letter(), reply_with("{fullest} So does the cat.", 5), under])
  expect letters.size == 5 and letters[4].contains("> {yes_please}")
}

// Each copy is in a reply of its own, and only the last reply is family mail.
fn rescued_for_last(copies: [Str]) -> List<Text> {
  var messages: List<Message> = [farm_letter()]
  for at, text in copies { messages.push(reply_with(text, 5 + at)) }
  messages[copies.size].sender = "joe@example.org"
  printed(messages, of_family("joe@example.org"))
    .filter(letter => letter.title.contains("RESCUED"))
    .map(letter => letter.body)
}

const about_farm = "> {sold}\n\n{never_liked}"
const about_piano = "> {piano}\n\n{yes_please}"

test "a chosen copy brings in those that have the lines above its answers, and no others" {
  expect rescued_for_last([about_piano, fullest]) == [fullest, about_piano]
  expect rescued_for_last([fullest, about_farm, about_piano]) == [about_piano]

  both = "{about_farm}\n\n{yes_please}"
  expect rescued_for_last([fullest, about_piano, both]) == [both, about_piano]
}

test "it brings in one whose lines a copy that's left out shows an answer to be under" {
  longest = "{about_farm}\n\n{yes_please}\n\n{all_well}"
  expect rescued_for_last([longest, about_piano]) == [about_piano]
  expect rescued_for_last([longest, "> {sold}\n\n{yes_please}", about_piano])
    == [longest, about_piano]
}

test "it brings in one that was rescued for words of its own" {
  news = "Rose has lost a tooth, and she wants you to know that it did not hurt at all."
  longest = "{fullest} {all_well}"
  other = "{about_piano}\n\n{news}"
  expect rescued_for_last([other, longest]).has(other)
}

test "it doesn't bring in another letter with the same greeting and ending" {
  first = "> {sold}\n\nDear Mom,\n\n{never_liked} It was cold, and it was damp.\n\n{all_well}"
  second = "> {piano}\n\nDear Mom,\n\n{yes_please} Rose wants to learn.\n\n{all_well}"
  expect rescued_for_last([first, second]) == [second]
}

// What one copy has of a question and its answer.
type Kept = both | only_answer | only_question | neither

// `day` is that of the reply that it's in, and `is_relayed` puts it inside another lost letter.
data Copy { kept: [Kept; 3], is_relayed: Bool, day: ReplyDay }
type ReplyDay = Int where 4 <= it <= 6
type Copies = List<Copy> where it.size <= 5

fn Copy.text(self) -> Text {
  var paragraphs = List<Text>()
  for at, kept in @kept {
    if kept is :both | :only_question { paragraphs.push("> {question(at)}") }
    if kept is :both | :only_answer { paragraphs.push(long_answer(at)) }
  }

  paragraphs.join("\n\n")
}

// Lists each answer that's right under quoted lines, with those lines.
fn exchanges_in(text: Str) -> List<(List<Text>, Text)> {
  var exchanges = List<(List<Text>, Text)>(), lines = List<Text>()
  for paragraph in text.split_text("\n\n") {
    if paragraph.starts_with(">") {
      lines.push(paragraph)
    } else if not lines.is_empty() {
      exchanges.push((replace(edit lines, []), paragraph))
    }
  }

  exchanges
}

// Says whether the answer is among the letter's own paragraphs under a stretch with all the lines.
fn shows(letter: Str, lines: [Text], answer: Str) -> Bool {
  paragraphs = letter.split_text("\n\n").list()
  runs = paragraphs.chunks_by(paragraph => paragraph.starts_with(">"))
  any at in 1..runs.size {
    runs[at].has(answer) and lines.all(line => runs[at - 1].has(line))
  }
}

// The fullest has every answer, and an ending that the others lack.
fn with_fullest(first: Copy, others: [Copy]) -> List<Copy> {
  var whole = first
  for edit kept in whole.kept {
    if kept is not :both { kept = :only_answer }
  }

  [whole] + others
}

fn replies_with(copies: [Copy], is_dated: Bool, has_original: Bool) -> List<Message> {
  var messages = List<Message>()
  if has_original {
    messages.push(mail("Mom", 3, List.filled_by(3, at => question(at)).join("\n\n")))
  }

  for at, each_copy in copies {
    text = each_copy.text() + if at == 0 { "\n\n{all_well}" } else { "" }
    var body = "{if is_dated { ann_wrote } else { "Ann Hale wrote:" }}\n{quoted(text)}"
    if each_copy.is_relayed { body = "Joe wrote:\n{quoted("Relay {at}.\n\n{body}")}" }
    messages.push(mail("Bob", each_copy.day, "Reply {at}.\n\n{body}"))
  }

  messages
}

// If Mom's letter is lost as well, a question that its rescued copy lacks is marked +.
fn anns_letters(letters: [Printed], has_original: Bool) -> List<Text> {
  letters
    .filter(letter => letter.heading.contains("From: Ann"))
    .map(letter => if has_original { letter.body } else { letter.body.replace("+ ", "> ") })
}

test "each answer in any copy is rescued under its lines, in no more letters than it takes" (
  first: Copy,
  others: Copies,
  is_dated: Bool,
  has_original: Bool,
) {
  copies = with_fullest(first, others)
  rescued = anns_letters(printed(replies_with(copies, is_dated, has_original)), has_original)
  expect rescued[0].ends_with(all_well)

  for each_copy in copies {
    for (lines, answered) in exchanges_in(each_copy.text()) {
      expect rescued.any(letter => shows(letter, lines, answered))
    }
  }

  for at in 1..rescued.size {
    expect rescued[at].count("owl") <= rescued[at - 1].count("owl")
    expect exchanges_in(rescued[at]).any(((lines, answered)) => {
      not rescued[..at].any(letter => shows(letter, lines, answered))
    })
  }
}

test "whichever reply is chosen, each answer that's printed is also printed under its lines" (
  first: Copy,
  others: Copies,
  is_dated: Bool,
  has_original: Bool,
  pick: u8,
) {
  copies = with_fullest(first, others)
  chosen = Int(pick) % copies.size
  var messages = replies_with(copies, is_dated, has_original)
  messages[messages.size - copies.size + chosen].sender = "rose@example.org"
  rescued = anns_letters(printed(messages, of_family("rose@example.org")), has_original)

  for at, each_copy in copies {
    for (lines, answered) in exchanges_in(each_copy.text()) {
      if at == chosen or rescued.any(letter => letter.contains(answered)) {
        expect rescued.any(letter => shows(letter, lines, answered))
      }
    }
  }
}
