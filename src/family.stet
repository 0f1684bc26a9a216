// Reads a family list, and puts its names in headings.
import unicode
import ./addresses { Mention }

// Each listed address has a name, which may be empty.
pub type Family { names: Map<Text, Text> }

pub table Problem | message: Str {
  no_address      | "doesn't begin with an address"
  repeated        | "repeats an address"
}

pub data BadLine { number: Int, problem: Problem }

pub fn Family.read(list: Str) -> Family {
  var names = Map<Text, Text>()
  for at, line in list.trim_prefix("\u{feff}").lines() {
    words = unicode.words(line)
    end = words.find_where(word => word.starts_with("#")) else words.size
    if end == 0 { continue }

    number = at + 1
    address = addresses.address_of(words[0]) else fail BadLine { number, problem: :no_address }
    if names.has(address) { fail BadLine { number, problem: :repeated } }
    names[address] = words[1..end].join(" ")
  }

  Family { names }
}

pub fn Family.has_any(self, mentions: [Mention]) -> Bool {
  mentions.any(mention => @names.has(mention.address))
}

// `mentions` are the ones in this heading.
pub fn Family.renamed(self, heading: Str, mentions: [Mention]) -> Text {
  var renamed = "", next: Size = 0
  for mention in mentions {
    if @names.get(mention.address) is some(name) and not name.is_empty() {
      renamed.add("{heading[next..mention.start]}{name}")
      next = mention.end
    }
  }

  renamed + heading[next..]
}
