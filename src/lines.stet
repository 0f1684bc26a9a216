// Splits mail into lines and words.
import unicode

// No mail program wraps at fewer columns than this.
pub const narrowest_wrap = 60

// `depth` counts the > marks that came before the text.
pub data Line { depth: Size, text: Text }

pub fn Line.is_blank(self) -> Bool { @text.is_empty() }

pub fn lines_of(body: Str) -> List<Line> { body.lines().map(text => line_of(text)) }

pub fn line_of(text: Str) -> Line {
  marks = marks_of(text)
  depth = marks.bytes.count(byte => byte == '>')
  var rest = text[marks.size..]
  if depth > 0 { rest = rest.trim_prefix(" ") }
  Line {
    depth,
    text: if rest.chars.all(c => is_gap(c) or c == '>') { "" } else { rest.trim_end() },
  }
}

const marks_and_spaces = ascii_set_where(byte => byte == '>' or byte.is_space())
const fewest_arrows = 3

// Returns the start of a line, as far as its last quotation mark. The arrows in
// ">>> BRING A DISH <<<" aren't marks.
fn marks_of(text: Str) -> Str {
  marks = text[..text.skip(0, marks_and_spaces)].trim_end()
  written = unicode.trim(text)
  arrows = written.size - written.trim_end_chars("<").size
  if arrows < fewest_arrows { return marks }
  marks.strip_suffix(">".repeat(arrows))?.trim_end() else marks
}

// Returns the form in which text is compared: each word, with one space before it. This leaves out
// what mail programs change as they quote, which is the spacing, the style of quotation marks, and
// the > marks that rewrapping strands in a line.
pub fn words_of(text: Str) -> Text {
  var words = "", word = ""
  for c in text.chars {
    if is_gap(c) { end_word(edit words, edit word) } else { word.push_char(straightened(c)) }
  }

  end_word(edit words, edit word)
  words
}

const stops = ascii_set(",.;:!?")

// Closing punctuation is compared as a word of its own, since a quotation may be cut off before it.
fn end_word(edit words: Text, edit word: Text) {
  if word.bytes.any(byte => byte != '>') {
    bare = word.trim_end_chars(stops)
    for part in [bare, word[bare.size..]] {
      if part.is_empty() { continue }
      words.push(' ')
      words.add(part)
    }
  }

  word.clear()
}

// Counts text that's in the form that `words_of` gives, and leaves out the punctuation.
pub fn compared_word_count(words: Str) -> Int {
  var count = 0
  for at in 1..words.size {
    if words[at - 1] == ' ' and not stops.has(words[at]) { count += 1 }
  }

  count
}

// Counts whatever stands between spaces or line breaks, even if it's only punctuation.
pub fn written_word_count(text: Str) -> Size {
  var count: Size = 0, follows_gap = true
  for c in text.chars {
    if follows_gap and not is_gap(c) { count += 1 }
    follows_gap = is_gap(c)
  }

  count
}

pub fn has_digit(text: Str) -> Bool { text.bytes.any(byte => byte.is_digit()) }

// The last two are a zero-width space and a byte-order mark.
fn is_gap(c: Char) -> Bool { c.is_space() or c is '\u{200b}' | '\u{feff}' }

fn straightened(c: Char) -> Char {
  match c {
    '‘' | '’' => '\''
    '“' | '”' => '"'
    else => c
  }
}

const rule_marks = ascii_set("_-=*~")

// The "--" that conventionally begins a signature, or the rule above a mail service's footer.
pub fn is_divider(text: Str) -> Bool {
  line = text.trim()
  line == "--" or (line.size >= 10 and line.bytes.all(byte => rule_marks.has(byte)))
}
