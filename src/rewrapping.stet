// Mends quoted lines that a mail program wrapped without marking the overflow:
//
//     > We drove out to the lake on Sunday, and the ice was still thick enough to
//     walk
//     > on, though your father wouldn't try it.
//
// Left alone, "walk" would pass for an inline answer.
import unicode
import ./lines { Line, narrowest_wrap, compared_word_count, words_of }
import ./phrases { PhraseIndex, find_words }

// This many words at the end of a line are enough to find it in the original.
const lead_words = 8

const paragraph_end = " \n"

// The writing and introductions that a quotation may come from, with `paragraph_end` after each.
pub type EarlierWriting { texts: List<Text>, phrases: PhraseIndex }

pub fn EarlierWriting.new() -> EarlierWriting {
  EarlierWriting { texts: [], phrases: PhraseIndex() }
}

pub fn EarlierWriting.add(edit self, paragraphs: [Str]) {
  words = paragraphs.map(each => "{each}{paragraph_end}").join("")
  @phrases.add(@texts.size, words)
  @texts.push(words)
}

pub fn EarlierWriting.mend(self, lines: [Line]) -> List<Line> {
  var mid_sentence = 0
  for at in 1..lines.size - 1 {
    if splits_a_sentence(lines[at - 1], lines[at], lines[at + 1]) { mid_sentence += 1 }
  }

  var mended = List<Line>(), follows_overflow = false
  for at, line in lines {
    above = mended.last() else Line { depth: 0, text: "" }
    below = lines.get(at + 1) else Line { depth: 0, text: "" }
    is_overflow =
      could_overflow(above, line) and @continues(above, line, below, is_habit: mid_sentence > 1)

    // Joining the next line too lets the paragraph be wrapped afresh.
    if is_overflow
        or (follows_overflow and line.depth == above.depth and starts_in_lower_case(line)) {
      mended[mended.size - 1].text.add(" {line.text}")
    } else {
      mended.push(line)
    }

    follows_overflow = is_overflow
  }

  mended
}

// The original decides, if it's there. Otherwise it takes a quotation that's broken this way as a
// habit.
fn EarlierWriting.continues(self, above: Line, line: Line, below: Line, is_habit: Bool) -> Bool {
  lead = words_of(last_words(above.text))
  if not @has(lead) { return is_habit and looks_like_overflow(above, line, below) }

  // An answer may begin as the original goes on, so what comes after it has to agree as well.
  through = lead + words_of(line.text)
  next = words_of(below.text.words().first() else "")
  @has(through + paragraph_end) or (not next.is_empty() and @has(through + next))
}

fn EarlierWriting.has(self, words: Str) -> Bool {
  candidates = @phrases.candidates([words]) else return false
  candidates.any(at => find_words(@texts[at], words) is not none)
}

fn last_words(text: Str) -> Text {
  text.last_bytes(2 * narrowest_wrap).words().list().last_items(lead_words).join(" ")
}

pub fn could_overflow(above: Line, line: Line) -> Bool {
  if above.is_blank() or line.is_blank() or line.depth >= above.depth { return false }
  first_word = line.text.words().first() else ""
  2 * above.depth + above.text.size + 1 + first_word.size > narrowest_wrap
}

const most_overflow_words = 3

fn looks_like_overflow(above: Line, line: Line, below: Line) -> Bool {
  compared_word_count(words_of(line.text)) <= most_overflow_words
    and below.depth >= above.depth
    and (runs_on(above, line) or runs_on(line, below))
}

fn splits_a_sentence(above: Line, line: Line, below: Line) -> Bool {
  could_overflow(above, line)
    and looks_like_overflow(above, line, below)
    and runs_on(above, line)
    and runs_on(line, below)
}

fn runs_on(line: Line, next: Line) -> Bool {
  line.text.bytes.last() is not some('.' | '?' | '!') and starts_in_lower_case(next)
}

fn starts_in_lower_case(line: Line) -> Bool {
  line.text.first_chars(1).chars.any(c => unicode.is_lower(c))
}
