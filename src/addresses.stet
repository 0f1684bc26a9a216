// Finds the addresses in a heading, and the name beside each. A rescued letter's heading is however
// a mail program showed it, as in "Bob [mailto:bob@example.org]", so Python's parser wouldn't do.
import unicode

// `start..end` is the part of the heading that has the address and its name.
pub data Mention {
  address: Text,  // in lower case
  name: Text,
  start: Size,
  end: Size,
}

// An apostrophe may be part of an address. writers.stet says why it splits differently.
const address_ends = ascii_set(" \t<>[]()\",:;")

// Returns the form in which an address is compared, or none if the word isn't one.
pub fn address_of(word: Str) -> Text? {
  (mailbox, some(domain)) = word.cut('@') else return none
  if mailbox.is_empty() or domain.is_empty() or domain.has('@') { return none }
  if word.find_in(address_ends) is none { unicode.lower(word) } else { none }
}

pub fn senders(heading: Str) -> List<Mention> { mentions(heading, (_, _) => true) }

// A recipient may have no address, so it takes more to show that "Hale, Bob" is one name.
pub fn recipients(heading: Str, names_with_commas: [Text] = []) -> List<Mention> {
  has_semicolons = heading.contains(">; ")
  mentions(heading, (start, separator) => {
    (has_semicolons and heading[separator] == ',') or names_with_commas.any(name => {
      separator < start + name.size and heading[start..].starts_with(name)
    })
  })
}

// `is_in_name` is asked about each separator that follows words with no address, and is given where
// those start and where it is.
fn mentions(heading: Str, is_in_name: fn(Size, Size) -> Bool) -> List<Mention> {
  var found = List<Mention>(), entry = List<Token>(), has_address = false
  for token in tokens_of(heading) {
    if token.kind is :separator
        and (has_address or entry.is_empty() or not is_in_name(entry[0].start, token.start)) {
      if mention_of(heading, entry) is some(mention) { found.push(mention) }
      entry.clear()
      has_address = false
    } else {
      entry.push(token)
      has_address = has_address or token.address is not none
    }
  }

  if mention_of(heading, entry) is some(mention) { found.push(mention) }
  found
}

// A name may look like an address, so one in brackets comes first, and one in quotes last.
fn mention_of(heading: Str, entry: [Token]) -> Mention? {
  candidates = entry.filter(token => token.address is not none)
  chosen = try (candidates.last_where(token => token.kind is :bracketed)
    else candidates.last_where(token => token.kind is :word)
    else candidates.last())
  start = entry[0].start
  before = heading[start..chosen.start]

  // Words after both a name and an address, such as "On Behalf Of Bob", are about someone else.
  last = entry[entry.size - 1]
  end = if before.is_empty() or last.kind is :aside { last.end } else { chosen.end }
  after = heading[chosen.end..end].trim()
  name = if before.is_empty() { unwrapped(after, "(", ")") } else { before }
  Mention { address: try chosen.address, name: unquoted(name), start, end }
}

fn unquoted(name: Str) -> Text {
  var bare = copy name
  for mark in [`\"`, `"`, "“", "”"] { bare = bare.replace(mark, "") }
  unicode.words(unwrapped(unwrapped(bare.trim(), "'", "'"), "‘", "’")).join(" ")
}

fn unwrapped(text: Str, open: Str, close: Str) -> Str {
  text.strip_prefix(open)?.strip_suffix(close) else text
}

type Kind =
  | word
  | bracketed  // <ann@example.org> or [mailto:ann@example.org]
  | aside      // "Hale, Ann" or (Ann)
  | separator  // It's between two people, or after a group's name.

type Token { kind: Kind, start: Size, end: Size, address: Text? }

fn tokens_of(heading: Str) -> List<Token> {
  var tokens = List<Token>(), start: Size = 0
  while start < heading.size {
    if heading[start].is_space() {
      start += 1
      continue
    }

    (kind, size) = first_token(heading[start..])
    end = start + size
    tokens.push(Token { kind, start, end, address: first_address(heading[start..end]) })
    start = end
  }

  tokens
}

// Returns a kind and a size. A bracket or a quotation mark that's never closed is just a word.
fn first_token(text: Str) -> (Kind, Size) {
  (kind, close) = match text[0] {
    ',' | ';' | ':' => return (:separator, 1)
    '<' => (Kind.bracketed, u8('>'))
    '[' => (Kind.bracketed, u8(']'))
    '(' => (Kind.aside, u8(')'))
    '"' => (Kind.aside, u8('"'))
    else => return (:word, max(text.find_in(address_ends) else text.size, 1))
  }

  if enclosed_size(text, close) is some(size) { (kind, size) } else { (:word, 1) }
}

// Brackets nest, as in Outlook's "<ann@example.org<mailto:ann@example.org>>".
fn enclosed_size(text: Str, close: u8) -> Size? {
  var depth = 1, at: Size = 1
  while text.get(at) is some(byte) {
    at += if byte == '\\' { 2 } else { 1 }
    if byte == close { depth -= 1 } else if byte == text[0] { depth += 1 }
    if depth == 0 { return at }
  }

  none
}

fn first_address(text: Str) -> Text? {
  for part in text.split_in(address_ends) {
    for word in unicode.words(part) {
      if address_of(unwrapped(word, "'", "'")) is some(address) { return address }
    }
  }

  none
}
