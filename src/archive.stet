// Gathers the messages of several mailboxes, with each one once and in order of date.
import ./dates
import ./mailboxes { Message }

// A message, and every place where it's kept.
pub type Filed { pub readonly message: Message, pub readonly places: List<Text> }
  // **No date is invented.** A message has a day only if its own Date header spells that day out.
  claim if @message.sent is some(sent) { dates.is_in_header(@message.date_header, sent.day) }

// If a header has no year, Python may take its time zone for one, so the day is checked here.
fn Filed.new(take message: Message, take places: List<Text>) -> Filed {
  sent = message.sent
  is_confirmed = sent is some(proposed) and dates.is_in_header(message.date_header, proposed.day)
  Filed { message: Message { ..message, sent: if is_confirmed { sent } else { none } }, places }
}

pub fn Filed.whereabouts(self) -> Text { @places.join("; also ") }

pub type Archive { places: Map<Message, List<Text>> }

pub fn Archive.new() -> Archive { Archive { places: Map() } }

pub fn Archive.add(edit self, mailbox: Str, take messages: List<Message>) {
  for message in take messages {
    place = "{mailbox}, {message.place}"
    @places.get_or_insert(Message { ..message, place: "" }, []).push(place)
  }
}

// Undated messages come last, in the order that they were read.
pub fn Archive.in_order(take self) -> List<Filed> {
  var filed = List<Filed>()
  for message, places in take @places { filed.push(Filed(message, places)) }
  filed.sort_by(each => (each.message.sent is none, each.message.sent?.moment else Moment.epoch()))
  filed
}
