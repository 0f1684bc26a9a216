// Lays out the text of one letter: its own writing, and the quoted lines that stay with it.
import ./edition { Edition }
import ./lengths
import ./manuscript { Paragraph }
import ./rules
import ./selection
import ./transcript { is_within }

// Deeper quotations than this get no more marks, so that there's room for their words.
const most_marks = 3

pub data Body {
  paragraphs: List<Paragraph> = [],
  quoted: List<Size> = [],      // the numbers of the letters that it quotes
  signatures: List<Size> = [],  // the numbers of the ones that it had
  has_additions: Bool = false,
  introductions: List<Text> = [],  // how a rescued letter was introduced
}

pub data Numbering {
  letters: Map<Size, Size>,  // the number of each voice that's a printed letter
  signatures: List<Size>,    // the passages that are printed at the end, in order
}

// `inside` lists the letter's passages, and those of everything that it quotes.
pub fn body_of(edition: Edition, letter: Size, inside: [Size], numbering: Numbering) -> Body {
  proved require letter < edition.standings.size and edition.is_letter(letter)
  proved require edition.lists(letter, inside, edition.ledger.passages.size)
  claim rules.loses_nothing(edition, letter, result.paragraphs)
  claim rules.is_faithful(edition, letter, result.paragraphs)
  claim rules.keeps_answered_lines(edition, letter, result.paragraphs)
  claim rules.counted_words(edition, result.paragraphs)
    == lengths.tally(edition, letter, inside, selection.shown_passages(edition, letter, inside))

  passages = edition.ledger.passages
  numbers = numbering.letters
  shown = selection.shown_passages(edition, letter, inside)

  var body = Body {}, left_out = List<Size>()
  for index, at in inside {
    invariant rules.is_faithful(edition, letter, body.paragraphs)
    invariant every paragraph in body.paragraphs {
      if paragraph.passage is some(printed) { index > 0 and printed <= inside[index - 1] }
    }

    invariant every done in inside[..index] {
      if shown.has(done) and (passages[done].voice != letter or passages[done].role is :writing) {
        rules.has_passage(body.paragraphs, done)
      }
    }

    invariant rules.counted_words(edition, body.paragraphs)
      == lengths.tally(edition, letter, inside[..index], shown)

    if passages[at].voice == letter and passages[at].role is :introduction {
      body.introductions.push(passages[at].text.words().list().join(" "))
    } else if passages[at].voice == letter and passages[at].role is :signature {
      body.signatures.push_unique(
        1 + numbering.signatures.partition_point(each => each < edition.original(at))
      )
    } else if shown.has(at) {
      body.mark_gap(printed_in(edition, left_out, numbers))
      left_out.clear()
      body.add(edition, letter, at)
    } else if passages[at].role is :writing {
      left_out.push(at)
    }
  }

  // The quotation at the foot of an ordinary reply needs no mark, since the note names it.
  last_shown = inside.last_where(at => shown.has(at))
  if last_shown.map(at => passages[at].voice) != letter {
    body.mark_gap(printed_in(edition, left_out, numbers))
  }

  quotations = inside.filter(at => passages[at].role is :writing and passages[at].voice != letter)
  body.quoted = printed_in(edition, quotations, numbers).filter(number => number != numbers[letter])
  body
}

// Returns the numbers of the letters that have these passages' words. Older quotations inside them
// are left for those letters' own notes.
fn printed_in(edition: Edition, quoted: [Size], numbers: Map<Size, Size>) -> List<Size> {
  ledger = edition.ledger
  outermost = quoted.map(at => ledger.voices[ledger.passages[at].voice].level).min()
  var found = Set<Size>()
  for at in quoted {
    if ledger.voices[ledger.passages[at].voice].level != outermost { continue }
    found.add(numbers[edition.printing_letter(at)])
  }

  found.keys().sorted()
}

fn Body.mark_gap(edit self, letters: [Size]) {
  if letters.is_empty() { return }
  @paragraphs.push(Paragraph {
    margin: "",
    text: "[Quotation: see {manuscript.numbered("letter", letters)}.]",
  })
}

fn Body.add(edit self, edition: Edition, letter: Size, at: Size) {
  proved require letter < edition.standings.size and edition.is_letter(letter)
  proved require at < edition.ledger.passages.size
    and is_within(edition.ledger.voices, edition.ledger.passages[at].voice, letter)
  claim @paragraphs.last() is some(added)
    and @paragraphs == old @paragraphs + [added]
    and added.passage == at
    and rules.is_copy(edition, letter, at, added)
  claim rules.counted_words(edition, @paragraphs)
    == rules.counted_words(edition, old @paragraphs) + lengths.words_if_shown(edition, letter, at)

  voices = edition.ledger.voices
  passage = edition.ledger.passages[at]
  depth = voices[passage.voice].level - voices[letter].level
  is_introduction = passage.role is :introduction
  is_addition = edition.is_addition(at)
  margin = if is_addition {
    "+ "
  } else {
    "> ".repeat(min(if is_introduction { depth - 1 } else { depth }, most_marks))
  }

  @paragraphs.push(Paragraph { margin, text: passage.text, passage: at })
  @has_additions = @has_additions or is_addition
}
