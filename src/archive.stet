// Gathers the messages of several mailboxes, with each one once and in order of date.
import ./mailboxes { Message }

// A message, and every place where it's kept.
pub data Filed { message: Message, places: List<Text> }

pub type Archive { places: Map<Message, List<Text>> }

pub fn Archive.new() -> Archive { Archive { places: Map() } }

pub fn Archive.add(edit self, mailbox: Str, take messages: List<Message>) {
  for message in take messages {
    place = "{mailbox}, {message.place}"
    @places.get_or_insert(Message { ..message, place: "" }, []).push(place)
  }
}

// Undated messages come last, in the order that they were read.
pub fn Archive.in_order(take self) -> List<Filed> {
  var filed = List<Filed>()
  for message, places in take @places { filed.push(Filed { message, places }) }
  filed.sort_by(each => (each.message.sent is none, each.message.sent?.moment else Moment.epoch()))
  filed
}
