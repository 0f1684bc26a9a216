// Makes the manuscript's letters from the archive's messages.
import ./archive { Filed }
import ./mailboxes { Damage }
import ./manuscript { Heading, Letter }

pub fn untangle(archive: [Filed]) -> List<Letter> {
  archive.map(filed => Letter {
    heading: heading_of(filed),
    lines: filed.message.body.trim().lines().map(line => copy line),
    notes: source_notes(filed),
  })
}

fn heading_of(filed: Filed) -> Heading {
  message = filed.message
  Heading {
    day: message.sent?.day,
    date_as_written: message.date_header,
    sender: message.sender,
    recipients: message.recipients,
    subject: message.subject,
  }
}

fn source_notes(filed: Filed) -> List<Text> {
  message = filed.message
  var notes: List<Text> = ["Source: {filed.places.join("; also ")}."]
  if not message.id.is_empty() { notes.push("Message-ID: {message.id}.") }
  if not message.attachments.is_empty() {
    notes.push("Attached, and not printed: {message.attachments.join(", ")}.")
  }

  for damage in message.damage { notes.push(damage_note(damage)) }
  notes
}

table damage_note(damage: Damage) -> Str {
  :guessed_characters => "Some characters had no known encoding, and may be wrong."
  :broken_structure   => "The message is damaged, and may be incomplete."
}
