// Makes the manuscript's letters from the archive's messages.
import ./archive { Filed }
import ./bodies { Body }
import ./chronology
import ./dates
import ./edition { Edition }
import ./introductions { Label }
import ./mailboxes { Damage }
import ./manuscript { Heading, Letter, Manuscript }

pub fn untangle(archive: [Filed]) -> Manuscript {
  edition = Edition(archive)
  order = chronology.letters_in_order(archive, edition)
  var numbers = Map<Size, Size>()
  for at, voice in order { numbers[voice] = at + 1 }

  contents = edition.passages_by_letter()
  letters = order.map(letter => {
    voice = edition.ledger.voices[letter]
    filed = archive[voice.message]
    body = bodies.body_of(edition, letter, contents[letter], numbers)
    (heading, notes) = if edition.standings[letter] is :rescued {
      carrier = numbers[edition.carrier(letter)]
      (rescued_heading(voice.label), rescue_notes(filed, carrier, voice.label, body))
    } else {
      (heading_of(filed), source_notes(filed))
    }

    Letter { heading, notes: notes + editing_notes(body), paragraphs: body.paragraphs }
  })

  Manuscript { letters, signatures: edition.signatures.map(at => edition.ledger.passages[at].text) }
}

// Nothing here comes from the message that carried the letter, and least of all the date.
fn rescued_heading(label: Label) -> Heading {
  claim result.is_rescued
  claim result.day == dates.written_in(label.date) and result.date_as_written == label.date

  Heading {
    is_rescued: true,
    day: dates.written_in(label.date),
    date_as_written: label.date,
    sender: label.writer,
    recipients: label.recipients,
    subject: label.subject,
  }
}

fn rescue_notes(filed: Filed, carrier: Size, label: Label, body: Body) -> List<Text> {
  var notes: List<Text> = [
    "Source: rescued from a quotation in letter {carrier} ({places_of(filed)}).",
    "The original wasn't found, so this may be only part of it.",
  ]

  if not body.introductions.is_empty() {
    notes.push("It was introduced as \"{body.introductions.join(" ")}\".")
  }

  if dates.written_in(label.date) is none {
    notes.push("Its date isn't known, so it's placed before the first letter that quotes it.")
  }

  notes
}

fn places_of(filed: Filed) -> Text { filed.places.join("; also ") }

fn editing_notes(body: Body) -> List<Text> {
  var notes = List<Text>()
  if not body.quoted.is_empty() {
    notes.push("It quotes {manuscript.numbered("letter", body.quoted)}.")
  }

  if not body.signatures.is_empty() {
    notes.push("Left out: {manuscript.numbered("signature", body.signatures)}.")
  }

  if body.has_additions {
    notes.push("Paragraphs marked + were inside a quotation, but differ from the letter quoted.")
  }

  notes
}

fn heading_of(filed: Filed) -> Heading {
  message = filed.message
  Heading {
    is_rescued: false,
    day: message.sent?.day,
    date_as_written: message.date_header,
    sender: message.sender,
    recipients: message.recipients,
    subject: message.subject,
  }
}

fn source_notes(filed: Filed) -> List<Text> {
  message = filed.message
  var notes: List<Text> = ["Source: {places_of(filed)}."]
  if not message.id.is_empty() { notes.push("Message-ID: {message.id}.") }
  if not message.attachments.is_empty() {
    notes.push("Attached, and not printed: {message.attachments.join(", ")}.")
  }

  for damage in message.damage { notes.push(damage_note(damage)) }
  notes
}

table damage_note(damage: Damage) -> Str {
  :guessed_characters => "Some characters had no known encoding, and may be wrong."
  :broken_structure   => "The message is damaged, and may be incomplete."
  :undecoded          => "The message couldn't be decoded, so it's printed as it was stored."
}
