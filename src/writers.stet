// Reads a sender, or the writer in an introduction, just well enough to compare two of them.
import unicode

// The address and the words of the name are in lower case, and are empty if they're unknown.
pub type Writer {
  address: Text,
  name: List<Text>,
  may_be_nickname: Bool,  // The name looks like one from an address book.
}

// Writers are compared without their punctuation, so that "Hale, Ann" and 'Ann Hale' are alike.
//
// addresses.stet has to differ, since an address in a family list matches only if it's whole. Here
// the apostrophe cuts peg.o'hara@example.org into "peg.o", which joins the name, and an address.
// Both writers are cut alike, so they still match. A semicolon or a tab ends an address only there.
const part_ends = ascii_set(" <>[]():\"',")

// A nickname's limit needs a coarser split, in which "O'Hara" is one word, as it's written.
const word_ends = ascii_set(" \t<>[]")
const most_nickname_words = 3

// A name that isn't set off may begin with someone's own words, so it can't pass for a nickname.
pub fn Writer.new(text: Str, is_set_off: Bool = false) -> Writer {
  folded = unicode.lower(text)
  parts = split(folded, part_ends)
  Writer {
    address: parts.last_where(part => part.has('@')) else "",
    name: parts.filter(part => not part.has('@')).map(part => copy part),
    may_be_nickname: is_set_off and is_short_name_and_address(split(text, word_ends)),
  }
}

// Leaves out whatever the split makes of Outlook's "mailto:".
fn split(text: Str, ends: AsciiSet) -> List<Str> {
  mailto = "mailto:".trim_end_chars(ends)
  text.split_in(ends).filter(piece => not piece.is_empty() and piece != mailto)
}

fn is_short_name_and_address(words: [Str]) -> Bool {
  address = words.find_where(word => word.has('@')) else return false
  address <= most_nickname_words and words[address..].all(word => word.has('@'))
}

pub fn Writer.contradicts(self, other: Writer) -> Bool {
  if not @address.is_empty() and not other.address.is_empty() { return @address != other.address }

  // A family shares its surname, so one name has to have all of the other.
  not (@name.all(word => other.name.has(word)) or other.name.all(word => @name.has(word)))
}

pub fn Writer.tells_more_than(self, other: Writer) -> Bool {
  (@is_known() and not other.is_known()) or @adds_to_the_name(other)
}

// In "Thanks Mom wrote:", a word of the name may be the sender's own. In "Dad wrote:" none can be.
fn Writer.adds_to_the_name(self, other: Writer) -> Bool {
  if @may_be_nickname and @address == other.address { return false }
  (@name.size > 1 or not @address.is_empty()) and @name.any(word => not other.name.has(word))
}

fn Writer.is_known(self) -> Bool { not (@address.is_empty() and @name.is_empty()) }
