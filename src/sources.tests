import ./introductions { Label }
import ./lines { lines_of, words_of }
import ./samples { mail, sold }
import ./transcript { Transcript }

const moms_letter = "Dear Ann,\n\n{sold}\n\nNo. Not the dog.\n\nLove, Mom"

fn sample() -> Sources {
  var sources = Sources(), transcript = Transcript()
  for at, message in [
    mail("Mom", 1, moms_letter),
    mail("Bob", 2, "Yes."),
    mail("Joe", 3, "Are you coming?", "Party"),
  ] {
    first = transcript.passages.size
    transcript.add_message(at, lines_of(message.body))
    own = List.filled_by(transcript.passages.size - first, offset => Size(first + offset))
    sources.add(at, at, "<{at}>", Identity.of_message(message), transcript.passages, own)
  }

  sources
}

// Shows which letter is quoted, and the passage in which each paragraph begins.
fn traced(writer: Str, subject: Str, quoted: Str) -> Text {
  carrier = mail("Ann", 9, "", subject)
  words = quoted.split_text("\n\n").map(text => words_of(text))
  quotation = Quotation {
    identity: Identity.of_quotation(Label { writer }, carrier),
    carrier,
    message: 3,
    is_direct: true,
    paragraphs: words.map(each => each[..]),
  }

  found = sample().identify(quotation) else return "lost"
  places = sample()
    .locate(found, quotation.paragraphs, (_, _) => false)
    .map(place => if place is some(at) { "{at.start}" } else { "new" })
  "{if found.is_disputed { "disputed " } else { "" }}{found.voice}: {places.join(" ")}"
}

test "a long quotation is found however it's wrapped, and whoever it's said to be from" {
  quoted = "Ann, We sold the\nfarm on\n\nTuesday to a\nyoung couple"
  expect traced("", "Other", quoted) == "0: 0 1"
  expect traced("Joe", "Other", quoted) == "disputed 0: 0 1"
}

test "a short quotation has to be from the same conversation and writer" {
  expect traced(each("", "Bob"), "Re: News", "Yes.") == "1: 4"
  expect traced("Bob", "Re: Party", "Yes.") == "lost"
  expect traced("Joe", "Re: News", "Yes.") == "lost"
}

test "answers that were typed into a quotation aren't taken for the letter's words" {
  expect traced("Mom", "Re: News", moms_letter.replace("Love,", "No.\n\nLove,")) == "0: 0 1 2 new 3"
  expect traced(
    "Joe",
    "Re: Party",
    "Are you coming?\n\nOnly if the car starts, and the snow holds off.",
  ) == "2: 5 new"
}

test "a letter that only shares its greeting and ending is another letter" {
  expect traced("Mom", "Re: News", "Dear Ann,\n\nThe dog is home.\n\nLove, Mom") == "lost"
}
