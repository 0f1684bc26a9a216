// Lays out the text of one letter: its own writing, and the quoted lines that stay with it.
import ./answers { Part }
import ./edition { Edition }
import ./lines { is_divider }
import ./manuscript { Paragraph }

// Deeper quotations than this get no more marks, so that there's room for their words.
const most_marks = 3

pub data Body {
  paragraphs: List<Paragraph> = [],
  quoted: List<Size> = [],      // the numbers of the letters that it quotes
  signatures: List<Size> = [],  // the numbers of the ones that it had
  has_additions: Bool = false,
  introductions: List<Text> = [],  // how a rescued letter was introduced
}

// `numbers` has the number of each voice that's a letter.
pub fn body_of(edition: Edition, letter: Size, numbers: Map<Size, Size>) -> Body {
  passages = edition.ledger.passages
  inside = passages_inside(edition, letter)
  shown = shown_passages(edition, letter, inside)

  var body = Body {}, left_out = List<Size>()
  for at in inside {
    if passages[at].voice == letter and passages[at].role is :introduction {
      body.introductions.push(passages[at].text.words().list().join(" "))
    } else if passages[at].voice == letter and passages[at].role is :signature {
      body.signatures.push_unique(
        1 + edition.signatures.partition_point(each => each < edition.original(at))
      )
    } else if shown.has(at) {
      body.mark_gap(printed_in(edition, left_out, numbers))
      left_out.clear()
      body.add(edition, letter, at)
    } else if passages[at].role is :writing {
      left_out.push(at)
    }
  }

  // The quotation at the foot of an ordinary reply needs no mark, since the note names it.
  last_shown = inside.last_where(at => shown.has(at))
  if last_shown.map(at => passages[at].voice) != letter {
    body.mark_gap(printed_in(edition, left_out, numbers))
  }

  quotations = inside.filter(at => passages[at].role is :writing and passages[at].voice != letter)
  body.quoted = printed_in(edition, quotations, numbers).filter(number => number != numbers[letter])
  body
}

// Lists the passages of a letter, and of everything that it quotes.
fn passages_inside(edition: Edition, letter: Size) -> List<Size> {
  voices = edition.ledger.voices
  passages = edition.ledger.passages
  var end = letter + 1
  while end < voices.size and voices[end].level > voices[letter].level { end += 1 }

  message = voices[letter].message
  var inside = List<Size>()
  for at in passages.partition_point(each => voices[each.voice].message < message)..passages.size {
    if passages[at].voice >= end { break }
    if passages[at].voice >= letter { inside.push(at) }
  }

  inside
}

// These are the passages that are printed nowhere else, the ones that are answered, and the
// introductions that say whose those are.
fn shown_passages(edition: Edition, letter: Size, inside: [Size]) -> Set<Size> {
  passages = edition.ledger.passages
  var shown = Set.of(inside.filter(at => {
    passages[at].role is not :signature
      and edition.ledger.is_printed(at)
      and edition.home(passages[at].voice) == letter
  }))

  writing = inside.filter(at => passages[at].role is :writing)
  for index, is_answered in answers.answered(
    parts_of(edition, without_footer(edition, writing, shown), shown)
  ) {
    if is_answered { shown.add(writing[index]) }
  }

  speakers = Set.of(writing.filter(at => shown.has(at)).map(at => passages[at].voice))
  shown.extend(
    inside.filter(at => passages[at].role is :introduction and speakers.has(passages[at].voice))
  )
  shown
}

// A footer under the last quotation isn't an answer to it, even if it never recurs.
fn without_footer(edition: Edition, writing: [Size], new: Set<Size>) -> [Size] {
  last_quoted = writing.find_last_where(at => not new.has(at)) else return writing
  for index in last_quoted + 1..writing.size {
    if is_divider(edition.ledger.passages[writing[index]].text.cut('\n').0) {
      return writing[..index]
    }
  }

  writing
}

fn parts_of(edition: Edition, writing: [Size], new: Set<Size>) -> List<Part> {
  var is_whole = Map<Size, Bool>()
  writing.map(at => {
    passage = edition.ledger.passages[at]
    voice = passage.voice
    Part {
      voice,
      quoted_by: edition.ledger.voices[voice].parent,
      is_answer: new.has(at),
      is_background: not passage.words.has('?')
        and is_whole.get_or_insert_by(voice, () => edition.is_long_and_whole(voice)),
    }
  })
}

// Returns the numbers of the letters that have these passages' words. Older quotations inside them
// are left for those letters' own notes.
fn printed_in(edition: Edition, quoted: [Size], numbers: Map<Size, Size>) -> List<Size> {
  ledger = edition.ledger
  outermost = quoted.map(at => ledger.voices[ledger.passages[at].voice].level).min()
  var found = Set<Size>()
  for at in quoted {
    if ledger.voices[ledger.passages[at].voice].level != outermost { continue }
    found.add(numbers[edition.home(ledger.passages[edition.original(at)].voice)])
  }

  found.keys().sorted()
}

fn Body.mark_gap(edit self, letters: [Size]) {
  if letters.is_empty() { return }
  @paragraphs.push(Paragraph {
    margin: "",
    text: "[Quotation: see {manuscript.numbered("letter", letters)}.]",
  })
}

fn Body.add(edit self, edition: Edition, letter: Size, at: Size) {
  voices = edition.ledger.voices
  passage = edition.ledger.passages[at]
  depth = voices[passage.voice].level - voices[letter].level
  is_introduction = passage.role is :introduction
  is_addition = not is_introduction
    and edition.standings[passage.voice] is :repeats(_)
    and edition.ledger.is_printed(at)
  margin = if is_addition {
    "+ "
  } else {
    "> ".repeat(min(if is_introduction { depth - 1 } else { depth }, most_marks))
  }

  @paragraphs.push(Paragraph { margin, text: passage.text })
  @has_additions = @has_additions or is_addition
}
