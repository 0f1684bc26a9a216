// Makes the manuscript's letters from the archive's messages.
import ./archive { Filed }
import ./background
import ./bodies { Body, Numbering }
import ./choice { Choice }
import ./chronology
import ./dates
import ./edition { Edition }
import ./introductions { Label }
import ./lengths
import ./mailboxes { Damage }
import ./manuscript { Heading, Letter, Manuscript }
import ./rules

pub fn untangle(archive: [Filed], choice: Choice) -> Manuscript {
  compose(archive, Edition(archive), choice)
}

fn compose(archive: [Filed], edition: Edition, choice: Choice) -> Manuscript {
  // **Every chosen letter is in the manuscript.**
  claim every voice in 0..edition.standings.size {
    if edition.is_letter(voice)
        and (choice.is_everything() or must_be_chosen(archive, edition, choice, voice)) {
      any letter in result.letters { letter.voice == voice }
    }
  }

  // **Every printed letter keeps the rules,** so one that wasn't chosen is labeled as background.
  claim every letter in result.letters {
    letter.voice < edition.standings.size
      and edition.is_letter(letter.voice)
      and rules.is_letter_of(archive, edition, choice, letter.voice, letter)
  }

  // **A letter is chosen by the length that it has in print.**
  claim every letter in result.letters { has_measured_length(edition, letter) }

  // **Whatever the ledger takes to be in print, for a printed letter, is in this manuscript.** Its
  // own claim says that it removes text only if the same words are in such passages.
  claim every at, passage in edition.ledger.passages {
    if passage.role is :writing and rules.is_relied_on(edition, choice, result.letters, at) {
      any letter in result.letters { rules.has_text(letter.paragraphs, passage.text) }
    }
  }

  claim every at, passage in edition.ledger.passages {
    if passage.role is :signature and rules.is_relied_on(edition, choice, result.letters, at) {
      result.signatures.has(passage.text)
    }
  }

  contents = edition.passages_by_letter()
  all_letters = chronology.letters_in_order(archive, edition)
  chosen = chosen_among(archive, edition, choice, all_letters, contents)

  // Finding the background can be slow, and a full manuscript has none.
  printed = if choice.is_everything() {
    Set.of(chosen)
  } else {
    background.letters_to_print(archive, edition, contents, chosen)
  }

  order = all_letters.filter(voice => printed.has(voice))

  signatures = background.signatures_to_print(edition, contents, order)
  var numbering = Numbering { letters: Map(), signatures }
  for at, voice in order { numbering.letters[voice] = at + 1 }

  var letters = List<Letter>()
  for at, voice in order {
    invariant letters.size == at
    invariant every done in 0..at {
      rules.is_letter_of(archive, edition, choice, order[done], letters[done])
        and has_measured_length(edition, letters[done])
    }

    letters.push(letter_of(archive, edition, choice, voice, contents[voice], numbering))
  }

  prove every voice in 0..edition.standings.size {
    if edition.is_letter(voice)
        and (choice.is_everything() or must_be_chosen(archive, edition, choice, voice)) {
      any letter in letters { letter.voice == voice }
    }
  } by {
    prove all_letters.has(voice)
    prove chosen.has(voice)
    prove order.has(voice)
    if order.find(voice) is some(index) { prove letters[index].voice == voice }
  }

  // A printed passage is in its home letter.
  prove every at, passage in edition.ledger.passages {
    if passage.role is :writing and rules.is_relied_on(edition, choice, letters, at) {
      any letter in letters { rules.has_text(letter.paragraphs, passage.text) }
    }
  } by {
    home = edition.home_of(passage.voice)
    prove edition.ledger.is_printed(at)
    prove printed.has(home)
    prove order.has(home)
    if order.find(home) is some(index) {
      prove rules.is_letter_of(archive, edition, choice, home, letters[index])
      prove rules.has_passage(letters[index].paragraphs, at)
      prove rules.has_text(letters[index].paragraphs, passage.text)
    }
  }

  prove every at, passage in edition.ledger.passages {
    if passage.role is :signature and rules.is_relied_on(edition, choice, letters, at) {
      numbering.signatures.has(at)
    }
  } by {
    home = edition.home_of(passage.voice)
    prove edition.ledger.is_printed(at)
    prove rules.relies_on(edition, home, at)
    prove if choice.is_everything() { order.has(home) }
    prove any letter in order { rules.relies_on(edition, letter, at) }
  }

  Manuscript {
    letters,
    signatures: numbering.signatures.map(at => edition.ledger.passages[at].text),
    left_out: if choice.is_everything() { none } else { all_letters.size - order.size },
  }
}

// This is rule 10 for a letter that hasn't been laid out.
spec fn must_be_chosen(archive: [Filed], edition: Edition, choice: Choice, letter: Int) -> Bool {
  rules.is_chosen(archive, edition, choice, letter, lengths.measured(edition, letter))
}

spec fn has_measured_length(edition: Edition, letter: Letter) -> Bool {
  rules.counted_words(edition, letter.paragraphs) == lengths.measured(edition, letter.voice)
}

fn chosen_among(
  archive: [Filed],
  edition: Edition,
  choice: Choice,
  letters: [Size],
  contents: [List<Size>],
) -> List<Size> {
  proved require contents == edition.passages_by_letter()
  proved require every letter in letters {
    letter < edition.standings.size and edition.is_letter(letter)
  }

  claim every letter in letters {
    if choice.is_everything() or must_be_chosen(archive, edition, choice, letter) {
      result.has(letter)
    }
  }

  var chosen = List<Size>()
  for letter in letters {
    if is_chosen(archive, edition, choice, letter, contents[letter]) { chosen.push(letter) }
  }

  chosen
}

fn is_chosen(
  archive: [Filed],
  edition: Edition,
  choice: Choice,
  letter: Size,
  inside: [Size],
) -> Bool {
  proved require letter < edition.standings.size and edition.is_letter(letter)
  proved require edition.lists(letter, inside, edition.ledger.passages.size)
  proved require inside == edition.passages_by_letter()[letter]
  claim result == must_be_chosen(archive, edition, choice, letter)
  claim if choice.is_everything() { result }

  voice = edition.ledger.voices[letter]
  if not choice.has_people_and_year(voice, archive[voice.message].message) { return false }
  min_words = choice.min_words else return true

  // A rescued letter may be only part of the original, so it's never too short.
  edition.standings[letter] is :rescued
    or lengths.measure(edition, letter, inside) >= min_words.count
}

fn letter_of(
  archive: [Filed],
  edition: Edition,
  choice: Choice,
  letter: Size,
  inside: [Size],
  numbering: Numbering,
) -> Letter {
  proved require letter < edition.standings.size and edition.is_letter(letter)
  proved require edition.lists(letter, inside, edition.ledger.passages.size)
  proved require inside == edition.passages_by_letter()[letter]
  claim rules.is_letter_of(archive, edition, choice, letter, result)
  claim has_measured_length(edition, result)

  voice = edition.ledger.voices[letter]
  filed = archive[voice.message]
  body = bodies.body_of(edition, letter, inside, numbering)
  (heading, notes) = if edition.standings[letter] is :rescued {
    carrier = numbering.letters.get(edition.carrier(letter))
    (rescued_heading(voice.label, choice), rescue_notes(filed, carrier, voice.label, body))
  } else {
    (heading_of(filed, choice), source_notes(filed))
  }

  is_background = not is_chosen(archive, edition, choice, letter, inside)
  Letter {
    voice: letter,
    heading: Heading { ..heading, is_background },
    notes: notes + editing_notes(body),
    paragraphs: body.paragraphs,
  }
}

// Nothing here comes from the message that carried the letter, and least of all the date.
fn rescued_heading(label: Label, choice: Choice) -> Heading {
  claim result.is_rescued
  claim result.day == dates.written_in(label.date.text)
    and result.date_as_written == label.date.text

  Heading {
    is_rescued: true,
    day: label.date.day,
    date_as_written: label.date.text,
    sender: choice.named_sender(label.writer),
    recipients: choice.named_recipients(label.recipients),
    subject: label.subject,
  }
}

fn rescue_notes(filed: Filed, carrier: Size?, label: Label, body: Body) -> List<Text> {
  place = if carrier is some(number) { "letter {number}" } else { "a message that's left out" }
  var notes: List<Text> = [
    "Source: rescued from a quotation in {place} ({filed.whereabouts()}).",
    "The original wasn't found, so this may be only part of it.",
  ]

  if not body.introductions.is_empty() {
    notes.push("It was introduced as \"{body.introductions.join(" ")}\".")
  }

  if label.date.day is none {
    notes.push("Its date isn't known, so it's placed before the first letter that quotes it.")
  }

  notes
}

fn editing_notes(body: Body) -> List<Text> {
  var notes = List<Text>()
  if not body.quoted.is_empty() {
    notes.push("It quotes {manuscript.numbered("letter", body.quoted)}.")
  }

  if not body.signatures.is_empty() {
    notes.push("Left out: {manuscript.numbered("signature", body.signatures)}.")
  }

  if body.has_additions {
    notes.push("Paragraphs marked + were inside a quotation, but differ from the letter quoted.")
  }

  notes
}

fn heading_of(filed: Filed, choice: Choice) -> Heading {
  message = filed.message
  Heading {
    is_rescued: false,
    day: message.sent?.day,
    date_as_written: message.date_header,
    sender: choice.named_sender(message.sender),
    recipients: choice.named_recipients(message.recipients, message.names_with_commas),
    subject: message.subject,
  }
}

fn source_notes(filed: Filed) -> List<Text> {
  message = filed.message
  var notes: List<Text> = ["Source: {filed.whereabouts()}."]
  if not message.id.is_empty() { notes.push("Message-ID: {message.id}.") }
  if not message.attachments.is_empty() {
    notes.push("Attached, and not printed: {message.attachments.join(", ")}.")
  }

  for damage in message.damage { notes.push(damage_note(damage)) }
  notes
}

table damage_note(damage: Damage) -> Str {
  :guessed_characters => "Some characters had no known encoding, and may be wrong."
  :broken_structure   => "The message is damaged, and may be incomplete."
  :undecoded          => "The message couldn't be decoded, so it's printed as it was stored."
}
