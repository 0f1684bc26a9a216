// Gathers the messages of several mailboxes, with each one once and in order of date.
import ./dates
import ./mailboxes { Message }

// A message, and every place where it's kept.
pub type Filed { pub readonly message: Message, pub readonly places: List<Text> }
  // **No date is invented.** A message has a day only if its own Date header spells that day out.
  claim if @message.sent is some(sent) { dates.is_in_header(@message.date_header, sent.day) }
  claim not @places.is_empty()

// If a header has no year, Python may take its time zone for one, so the day is checked here.
fn Filed.new(take message: Message, take places: List<Text>) -> Filed {
  proved require not places.is_empty()
  claim result.is_of(old message) and result.places == old places

  sent = message.sent
  is_confirmed = sent is some(proposed) and dates.is_in_header(message.date_header, proposed.day)
  Filed { message: Message { ..message, sent: if is_confirmed { sent } else { none } }, places }
}

// Says whether this is that message, apart from its place and any day that wasn't confirmed.
spec fn Filed.is_of(self, message: Message) -> Bool {
  Message { ..@message, place: message.place, sent: message.sent } == message
}

pub fn Filed.whereabouts(self) -> Text {
  claim every place in @places { result.contains(place) }

  @places.join("; also ")
}

pub type Archive { places: Map<Message, List<Text>> }
  claim every _, places in @places { not places.is_empty() }

pub fn Archive.new() -> Archive { Archive { places: Map() } }

spec fn Archive.has(self, message: Message, place: [u8]) -> Bool {
  @places.get(message) is some(places) and any each in places { each == place }
}

pub fn Archive.add(edit self, mailbox: Str, take messages: List<Message>) {
  // No message is lost, and nor is any place where one is kept.
  claim every message in old messages {
    @has(Message { ..message, place: "" }, "{mailbox}, {message.place}")
  }

  claim every message, places in old @places {
    every place in places { @has(message, place) }
  }

  for message in take messages {
    place = "{mailbox}, {message.place}"
    @places.get_or_insert(Message { ..message, place: "" }, []).push(place)
  }
}

// Undated messages come last, in the order that they were read.
pub fn Archive.in_order(take self) -> List<Filed> {
  claim result.size == (old self).places.size
  claim every message, places in (old self).places {
    any filed in result { filed.is_of(message) and filed.places == places }
  }

  var filed = List<Filed>()
  for message, places in take @places { filed.push(Filed(message, places)) }
  filed.sort_by(each => (each.message.sent is none, each.message.sent?.moment else Moment.epoch()))
  filed
}
