// Lays out the text of one letter: its own writing, and the quoted lines that stay with it.
import ./answers { Part }
import ./edition { Edition }
import ./lines { is_divider }
import ./manuscript { Paragraph }
import ./rules
import ./transcript { is_within }

// Deeper quotations than this get no more marks, so that there's room for their words.
const most_marks = 3

pub data Body {
  paragraphs: List<Paragraph> = [],
  quoted: List<Size> = [],      // the numbers of the letters that it quotes
  signatures: List<Size> = [],  // the numbers of the ones that it had
  has_additions: Bool = false,
  introductions: List<Text> = [],  // how a rescued letter was introduced
}

pub data Numbering {
  letters: Map<Size, Size>,  // the number of each voice that's a letter
  signatures: List<Size>,    // the passages that are printed at the end, in order
}

// `inside` lists the letter's passages, and those of everything that it quotes.
pub fn body_of(edition: Edition, letter: Size, inside: [Size], numbering: Numbering) -> Body {
  proved require letter < edition.standings.size and edition.is_letter(letter)
  proved require edition.lists(letter, inside, edition.ledger.passages.size)
  claim rules.loses_nothing(edition, letter, result.paragraphs)
  claim rules.is_faithful(edition, letter, result.paragraphs)

  passages = edition.ledger.passages
  numbers = numbering.letters
  shown = shown_passages(edition, letter, inside)

  var body = Body {}, left_out = List<Size>()
  for index, at in inside {
    invariant rules.is_faithful(edition, letter, body.paragraphs)
    invariant every paragraph in body.paragraphs {
      if paragraph.passage is some(printed) { index > 0 and printed <= inside[index - 1] }
    }

    invariant every done in inside[..index] {
      if shown.has(done) and (passages[done].voice != letter or passages[done].role is :writing) {
        rules.has_passage(body.paragraphs, done)
      }
    }

    if passages[at].voice == letter and passages[at].role is :introduction {
      body.introductions.push(passages[at].text.words().list().join(" "))
    } else if passages[at].voice == letter and passages[at].role is :signature {
      body.signatures.push_unique(
        1 + numbering.signatures.partition_point(each => each < edition.original(at))
      )
    } else if shown.has(at) {
      body.mark_gap(printed_in(edition, left_out, numbers))
      left_out.clear()
      body.add(edition, letter, at)
    } else if passages[at].role is :writing {
      left_out.push(at)
    }
  }

  // The quotation at the foot of an ordinary reply needs no mark, since the note names it.
  last_shown = inside.last_where(at => shown.has(at))
  if last_shown.map(at => passages[at].voice) != letter {
    body.mark_gap(printed_in(edition, left_out, numbers))
  }

  quotations = inside.filter(at => passages[at].role is :writing and passages[at].voice != letter)
  body.quoted = printed_in(edition, quotations, numbers).filter(number => number != numbers[letter])
  body
}

// These are the passages that are printed nowhere else, the ones that are answered, and the
// introductions that say whose those are.
fn shown_passages(edition: Edition, letter: Size, inside: [Size]) -> Set<Size> {
  claim every at in inside {
    if rules.is_owed(edition, letter, at) { result.has(at) }
  }

  passages = edition.ledger.passages
  var shown = printed_only_here(edition, letter, inside)

  // A quoted signature counts as quoted lines, and the letter's own doesn't count as an answer.
  paragraphs = inside.filter(at => match passages[at].role {
    :writing => true
    :signature => passages[at].voice != letter
    :introduction => false
  })

  new = new_writing(edition, letter, paragraphs, shown)
  parts = parts_of(edition, without_footer(edition, letter, paragraphs, new), new)
  for index, is_answered in answers.answered(parts) {
    if is_answered { shown.add(paragraphs[index]) }
  }

  speakers = Set.of(paragraphs.filter(at => shown.has(at)).map(at => passages[at].voice))
  shown.extend(
    inside.filter(at => passages[at].role is :introduction and speakers.has(passages[at].voice))
  )
  shown
}

fn printed_only_here(edition: Edition, letter: Size, inside: [Size]) -> Set<Size> {
  claim every at: Size {
    result.has(at) == (inside.has(at) and rules.is_owed(edition, letter, at))
  }

  var printed = Set<Size>()
  for at in inside {
    passage = edition.ledger.passages[at]
    is_text =
      passage.role is :writing or (passage.role is :introduction and passage.voice != letter)
    if is_text and edition.ledger.is_printed(at) and edition.home(passage.voice) == letter {
      printed.add(at)
    }
  }

  printed
}

// Returns the paragraphs that could be answers. Where a quotation resumes under the letter's own
// writing, it's quoted lines even if they're printed nowhere else, as half a signature is.
fn new_writing(
  edition: Edition,
  letter: Size,
  paragraphs: [Size],
  printed: Set<Size>,
) -> Set<Size> {
  var new = Set<Size>(), has_quoted = false, is_interrupted = false
  for at in paragraphs {
    is_own = edition.ledger.passages[at].voice == letter
    if printed.has(at) and (is_own or not is_interrupted) { new.add(at) }
    is_interrupted = is_own and has_quoted
    has_quoted = has_quoted or not is_own
  }

  new
}

// A footer under the last quotation isn't an answer to it, even if it never recurs. Nor is one
// that's among the signatures at that quotation's end.
fn without_footer(edition: Edition, letter: Size, paragraphs: [Size], new: Set<Size>) -> [Size] {
  var end = paragraphs.size, has_signature_below = false
  for index, at in reverse paragraphs {
    passage = edition.ledger.passages[at]
    if passage.role is :signature {
      has_signature_below = true
    } else if not new.has(at) or (passage.voice == letter and has_signature_below) {
      break
    } else if is_divider(passage.text.cut('\n').0) {
      end = index
    }
  }

  paragraphs[..end]
}

fn parts_of(edition: Edition, paragraphs: [Size], new: Set<Size>) -> List<Part> {
  var is_whole = Map<Size, Bool>()
  paragraphs.map(at => {
    passage = edition.ledger.passages[at]
    voice = passage.voice
    Part {
      voice,
      quoted_by: edition.ledger.voices[voice].parent,
      is_answer: new.has(at),
      is_background: not passage.words.has('?')
        and is_whole.get_or_insert_by(voice, () => edition.is_long_and_whole(voice)),
      is_signature: passage.role is :signature,
      is_introduced: edition.ledger.passages.get(at - 1)?.role is some(:introduction),
    }
  })
}

// Returns the numbers of the letters that have these passages' words. Older quotations inside them
// are left for those letters' own notes.
fn printed_in(edition: Edition, quoted: [Size], numbers: Map<Size, Size>) -> List<Size> {
  ledger = edition.ledger
  outermost = quoted.map(at => ledger.voices[ledger.passages[at].voice].level).min()
  var found = Set<Size>()
  for at in quoted {
    if ledger.voices[ledger.passages[at].voice].level != outermost { continue }
    found.add(numbers[edition.home(ledger.passages[edition.original(at)].voice)])
  }

  found.keys().sorted()
}

fn Body.mark_gap(edit self, letters: [Size]) {
  if letters.is_empty() { return }
  @paragraphs.push(Paragraph {
    margin: "",
    text: "[Quotation: see {manuscript.numbered("letter", letters)}.]",
  })
}

fn Body.add(edit self, edition: Edition, letter: Size, at: Size) {
  proved require letter < edition.standings.size and edition.is_letter(letter)
  proved require at < edition.ledger.passages.size
    and is_within(edition.ledger.voices, edition.ledger.passages[at].voice, letter)
  claim @paragraphs.last() is some(added)
    and @paragraphs == old @paragraphs + [added]
    and added.passage == at
    and rules.is_copy(edition, letter, at, added)

  voices = edition.ledger.voices
  passage = edition.ledger.passages[at]
  depth = voices[passage.voice].level - voices[letter].level
  is_introduction = passage.role is :introduction
  is_addition = passage.role is :writing
    and edition.standings[passage.voice] is :repeats(_)
    and edition.ledger.is_printed(at)
  margin = if is_addition {
    "+ "
  } else {
    "> ".repeat(min(if is_introduction { depth - 1 } else { depth }, most_marks))
  }

  @paragraphs.push(Paragraph { margin, text: passage.text, passage: at })
  @has_additions = @has_additions or is_addition
}
