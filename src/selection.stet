// Chooses the passages that one letter shows.
import ./answers { Part }
import ./archive { Filed }
import ./edition { Edition }
import ./lines { is_divider }
import ./long_letters
import ./rules

// These are the passages that are printed nowhere else, the ones that are answered, and the
// introductions that say whose those are.
pub fn shown_passages(edition: Edition, letter: Size, inside: [Size]) -> Set<Size> {
  proved require letter < edition.standings.size and edition.is_letter(letter)
  proved require edition.lists(letter, inside, edition.ledger.passages.size)
  claim every at in inside {
    if rules.is_owed(edition, letter, at) or rules.is_answered(edition, letter, at) {
      result.has(at)
    }
  }

  passages = edition.ledger.passages
  var shown = printed_only_here(edition, letter, inside)
  paragraphs = paragraphs_among(edition, letter, inside)
  shown.extend(answered_passages(edition, letter, paragraphs, shown))

  speakers = Set.of(paragraphs.filter(at => shown.has(at)).map(at => passages[at].voice))
  shown.extend(
    inside.filter(at => passages[at].role is :introduction and speakers.has(passages[at].voice))
  )
  shown
}

// Lists a quotation's own writing, and the lines that would stay above it if it were rescued.
pub fn paragraphs_if_rescued(archive: [Filed], edition: Edition, voice: Size) -> List<Size> {
  paragraphs = paragraphs_among(edition, voice, edition.passages_within(voice))
  own = paragraphs.filter(at => edition.ledger.passages[at].voice == voice)

  // Most letters are written above all that they quote.
  if paragraphs.first_items(own.size) == own { return own }

  var shown = Set.of(own)
  parts = parts_of(edition, voice, paragraphs, shown, quoted => {
    long_letters.seems_long_and_whole(archive, edition, quoted)
  })

  for index, is_answered in answers.answered(parts) {
    if is_answered { shown.add(paragraphs[index]) }
  }

  paragraphs.filter(at => shown.has(at))
}

fn answered_passages(
  edition: Edition,
  letter: Size,
  paragraphs: [Size],
  printed: Set<Size>,
) -> List<Size> {
  proved require letter < edition.standings.size and edition.is_letter(letter)
  proved require are_paragraphs(edition, letter, paragraphs)
  proved require every at in paragraphs { printed.has(at) == rules.is_owed(edition, letter, at) }
  claim every at in 0..edition.ledger.passages.size {
    if rules.is_answered(edition, letter, at) { printed.has(at) or result.has(at) }
  }

  spec passages = edition.ledger.passages
  parts = parts_of(edition, letter, paragraphs, printed, voice => {
    long_letters.is_long_and_whole(edition, voice)
  })

  kept = answers.answered(parts)

  // The three passages have the same order among the parts, where the claims of `answered` apply.
  prove every above in 0..passages.size, answer in 0..passages.size, below in 0..passages.size {
    if rules.answers(edition, letter, above, answer, below) and not printed.has(above) {
      any index in 0..kept.size { paragraphs[index] == above and kept[index] }
    }
  } by {
    prove paragraphs.has(above) and paragraphs.has(answer) and paragraphs.has(below)
    prove printed.has(answer)
    if paragraphs.find(above) is some(i)
        and paragraphs.find(answer) is some(j)
        and paragraphs.find(below) is some(k) {
      prove i < j < k
      prove is_between_quotations(edition, letter, paragraphs, i, j, k)
      prove j < parts.size and parts[j].is_answer
      prove any resumed in j + 1..parts.size { not parts[resumed].is_answer }
      prove every between in i..j { not parts[between].is_answer }
      prove answers.is_next_answer(parts, i, j)
      prove if paragraphs.find(answer - 1) is some(previous) { previous == j - 1 }
      prove kept[i]
    }
  }

  var answered = List<Size>()
  for index, is_answered in kept {
    invariant every done in 0..index {
      if kept[done] { answered.has(paragraphs[done]) }
    }

    if is_answered { answered.push(paragraphs[index]) }
  }

  answered
}

// Says whether `paragraphs` is the letter's own writing and all that it quotes, in order.
spec fn are_paragraphs(edition: Edition, letter: Int, paragraphs: [Size]) -> Bool {
  (every i in 0..paragraphs.size, j in 0..i { paragraphs[j] < paragraphs[i] })
    and (every at in paragraphs { at < edition.ledger.passages.size })
    and every at, passage in edition.ledger.passages {
      paragraphs.has(at)
        == (rules.is_quoted(edition, letter, at)
          or (passage.voice == letter and passage.role is :writing))
    }
}

// A quoted signature counts as quoted lines, and the letter's own doesn't count as an answer.
fn paragraphs_among(edition: Edition, letter: Size, inside: [Size]) -> List<Size> {
  claim if edition.lists(letter, inside, edition.ledger.passages.size) {
    are_paragraphs(edition, letter, result)
  }

  passages = edition.ledger.passages
  inside.filter(at => match passages[at].role {
    :writing => true
    :signature => passages[at].voice != letter
    :introduction => false
  })
}

fn printed_only_here(edition: Edition, letter: Size, inside: [Size]) -> Set<Size> {
  claim every at: Size {
    result.has(at) == (inside.has(at) and rules.is_owed(edition, letter, at))
  }

  var printed = Set<Size>()
  for at in inside {
    passage = edition.ledger.passages[at]
    is_text =
      passage.role is :writing or (passage.role is :introduction and passage.voice != letter)
    if is_text and edition.ledger.is_printed(at) and edition.home(passage.voice) == letter {
      printed.add(at)
    }
  }

  printed
}

spec fn is_own(edition: Edition, letter: Int, at: Int) -> Bool {
  edition.ledger.passages.get(at)?.voice == letter
}

spec fn is_between_quotations(
  edition: Edition,
  letter: Int,
  paragraphs: [Size],
  above: Int,
  own: Int,
  below: Int,
) -> Bool {
  0 <= above < own < below < paragraphs.size
    and not is_own(edition, letter, paragraphs[above])
    and is_own(edition, letter, paragraphs[own])
    and not is_own(edition, letter, paragraphs[below])
}

// Describes the paragraphs for `answers.answered`, as far as any footer.
fn parts_of(
  edition: Edition,
  letter: Size,
  paragraphs: [Size],
  printed: Set<Size>,
  is_whole: fn(Size) -> Bool,
) -> List<Part> {
  proved require every at in paragraphs {
    edition.ledger.passages.get(at) is some(passage)
      and (passage.voice != letter or passage.role is :writing)
  }

  claim result.size <= paragraphs.size
  claim every index, part in result { describes(edition, part, paragraphs[index]) }
  claim every index, part in result {
    at = paragraphs[index]
    if is_own(edition, letter, at) {
      part.is_answer == printed.has(at)
    } else {
      printed.has(at) or not part.is_answer
    }
  }

  // Writing that has quoted lines on both sides is never handed on without some below it.
  claim every above in 0..paragraphs.size, own in 0..paragraphs.size, below in 0..paragraphs.size {
    if is_between_quotations(edition, letter, paragraphs, above, own, below) {
      any resumed in own + 1..result.size { not result[resumed].is_answer }
    }
  }

  is_new = new_writing(edition, letter, paragraphs, printed)
  end = footer_start(edition, letter, paragraphs, is_new)
  prove every above in 0..paragraphs.size, own in 0..paragraphs.size, below in 0..paragraphs.size {
    if is_between_quotations(edition, letter, paragraphs, above, own, below) {
      any resumed in own + 1..end { not is_new[resumed] }
    }
  }

  var parts = List<Part>(), known_whole = Map<Size, Bool>()
  for index, at in paragraphs[..end] {
    invariant parts.size == index
    invariant every done, part in parts {
      describes(edition, part, paragraphs[done]) and part.is_answer == is_new[done]
    }

    passage = edition.ledger.passages[at]
    voice = passage.voice
    parts.push(Part {
      voice,
      quoted_by: edition.ledger.voices[voice].parent,
      is_answer: is_new[index],
      is_bulk: not passage.words.has('?')
        and known_whole.get_or_insert_by(voice, () => is_whole(voice)),
      is_signature: passage.role is :signature,
      is_introduced: edition.ledger.passages.get(at - 1)?.role is some(:introduction),
    })
  }

  parts
}

spec fn describes(edition: Edition, part: Part, at: Int) -> Bool {
  passage = edition.ledger.passages.get(at) else return false
  part.voice == passage.voice
    and part.quoted_by == edition.ledger.voices.get(passage.voice)?.parent
    and part.is_signature == (passage.role is :signature)
    and part.is_introduced == (edition.ledger.passages.get(at - 1)?.role is some(:introduction))
}

// Says which paragraphs could be answers. Where a quotation resumes under the letter's own writing,
// it's quoted lines even if they're printed nowhere else, as half a signature is.
fn new_writing(
  edition: Edition,
  letter: Size,
  paragraphs: [Size],
  printed: Set<Size>,
) -> List<Bool> {
  claim result.size == paragraphs.size
  claim every index, at in paragraphs {
    if is_own(edition, letter, at) {
      result[index] == printed.has(at)
    } else {
      printed.has(at) or not result[index]
    }
  }

  claim every above in 0..paragraphs.size, below in 0..paragraphs.size {
    if is_between_quotations(edition, letter, paragraphs, above, below - 1, below) {
      not result[below]
    }
  }

  var is_new = List<Bool>(), has_quoted = false, is_interrupted = false
  for index, at in paragraphs {
    invariant is_new.size == index
    invariant every above in 0..index {
      if not is_own(edition, letter, paragraphs[above]) {
        has_quoted and (is_interrupted or not is_own(edition, letter, paragraphs[index - 1]))
      }
    }

    is_own_writing = edition.ledger.passages[at].voice == letter
    is_new.push(printed.has(at) and (is_own_writing or not is_interrupted))
    is_interrupted = is_own_writing and has_quoted
    has_quoted = has_quoted or not is_own_writing
  }

  is_new
}

// A footer under the last quotation isn't an answer to it, even if it never recurs. Nor is one
// that's among the signatures at that quotation's end.
fn footer_start(edition: Edition, letter: Size, paragraphs: [Size], is_new: [Bool]) -> Size {
  require is_new.size == paragraphs.size
  proved require every at in paragraphs {
    edition.ledger.passages.get(at) is some(passage)
      and (passage.voice != letter or passage.role is :writing)
  }

  claim result <= paragraphs.size

  // It never takes in the place where a quotation resumes.
  claim every index in 1..paragraphs.size {
    if is_own(edition, letter, paragraphs[index - 1]) and not is_new[index] { index < result }
  }

  var end = paragraphs.size, has_signature_below = false
  for index, at in reverse paragraphs {
    invariant every later in index..paragraphs.size { is_new[later] or has_signature_below }
    invariant every later in index + 1..paragraphs.size {
      is_new[later] or not is_own(edition, letter, paragraphs[later - 1])
    }

    passage = edition.ledger.passages[at]
    if passage.role is :signature {
      has_signature_below = true
    } else if not is_new[index] or (passage.voice == letter and has_signature_below) {
      break
    } else if is_divider(passage.text.cut('\n').0) {
      end = index
    }
  }

  end
}
