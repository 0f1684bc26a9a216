// Lists everyone in the mail, in a form that can be trimmed by hand into a family list.
import printf
import ./addresses
import ./archive { Filed }

type Person { address: Text, name: Text = "", message_count: Int = 0, years: Set<Int> = Set() }

pub fn list(archive: [Filed]) -> Text {
  var people = Map<Text, Person>()
  for filed in archive {
    message = filed.message
    senders = addresses.senders(message.sender)
    recipients = addresses.recipients(message.recipients, message.names_with_commas)
    for address in Set.of((senders + recipients).map(each => each.address)) {
      edit person = people.get_or_insert(address, Person { address })
      person.message_count += 1
      if message.sent is some(sent) { person.years.add(sent.day.year) }
    }

    for sender in senders {
      if not sender.name.is_empty() { people[sender.address].name = sender.name }
    }
  }

  people.values()
    .sorted_by(person => (-person.message_count, person.address[..]))
    .map(person => "{printf.replace_control_chars(person.line())}\n")
    .join("")
}

fn Person.line(self) -> Text {
  var line = copy @address
  if not @name.is_empty() { line.add(" {@name}") }
  line.add(" # {@message_count.with_noun("message")}")

  years = @years.keys()
  if years.min() is some(first) and years.max() is some(last) {
    line.add(if first == last { ", {first}" } else { ", {first}-{last}" })
  }

  line
}
