// Reads mail with Python's mailbox and email modules. mailboxes.py answers the port.
import glue
import grants
import time

// What a Date header says: the day on the writer's own calendar, and the moment for sorting.
pub data Sent { day: time.Date, moment: Moment }

pub type Damage = guessed_characters | broken_structure | undecoded

pub data Message {
  place: Text,  // "message 3" in an mbox file, or a file's name in a Maildir
  id: Text = "",
  references: List<Text> = [],  // the ids of the messages that this one follows
  sender: Text = "",
  recipients: Text = "",
  names_with_commas: List<Text> = [],  // recipients that were encoded, and so needed no quotes
  subject: Text = "",
  date_header: Text = "",
  sent: Sent? = none,
  body: Text = "",
  attachments: List<Text> = [],
  damage: List<Damage> = [],
}

pub port Mailboxes {
  // Reads an mbox file or a Maildir folder.
  read(mailbox: grants.Readable) readonly within forever
    -> ok(List<Message>) | failed(glue.LibraryError)
}
