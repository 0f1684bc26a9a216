// Makes the manuscript's letters from the archive's messages.
import ./archive { Filed }
import ./bodies { Body }
import ./edition { Edition }
import ./mailboxes { Damage }
import ./manuscript { Heading, Letter }

pub fn untangle(archive: [Filed]) -> List<Letter> {
  edition = Edition(archive)
  var numbers = Map<Size, Size>()
  for voice in 0..edition.standings.size {
    if edition.is_letter(voice) { numbers[voice] = numbers.size + 1 }
  }

  numbers.keys().map(voice => {
    filed = archive[edition.ledger.voices[voice].message]
    body = bodies.body_of(edition, voice, numbers)
    Letter {
      heading: heading_of(filed),
      notes: source_notes(filed) + editing_notes(body),
      paragraphs: body.paragraphs,
    }
  })
}

fn editing_notes(body: Body) -> List<Text> {
  var notes = List<Text>()
  if not body.quoted.is_empty() {
    notes.push("It quotes {manuscript.letter_list(body.quoted)}.")
  }

  if body.has_additions {
    notes.push("Paragraphs marked + were inside a quotation, but differ from the letter quoted.")
  }

  notes
}

fn heading_of(filed: Filed) -> Heading {
  message = filed.message
  Heading {
    day: message.sent?.day,
    date_as_written: message.date_header,
    sender: message.sender,
    recipients: message.recipients,
    subject: message.subject,
  }
}

fn source_notes(filed: Filed) -> List<Text> {
  message = filed.message
  var notes: List<Text> = ["Source: {filed.places.join("; also ")}."]
  if not message.id.is_empty() { notes.push("Message-ID: {message.id}.") }
  if not message.attachments.is_empty() {
    notes.push("Attached, and not printed: {message.attachments.join(", ")}.")
  }

  for damage in message.damage { notes.push(damage_note(damage)) }
  notes
}

table damage_note(damage: Damage) -> Str {
  :guessed_characters => "Some characters had no known encoding, and may be wrong."
  :broken_structure   => "The message is damaged, and may be incomplete."
}
