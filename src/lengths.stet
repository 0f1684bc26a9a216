// Measures a letter for `--min-words`. The rule is `rules.counted_words`, which reads a finished
// letter. But letters are chosen before any is laid out, so this works from their passages, and
// `bodies.body_of` proves that the two counts agree.
import ./edition { Edition }
import ./lines { written_word_count }
import ./selection

// Counts the words of a letter's own writing, and of the paragraphs that it marks with a +.
pub fn measure(edition: Edition, letter: Size, inside: [Size]) -> Int {
  proved require letter < edition.standings.size and edition.is_letter(letter)
  proved require edition.lists(letter, inside, edition.ledger.passages.size)
  claim result == tally(edition, letter, inside, selection.shown_passages(edition, letter, inside))

  // Whatever a letter quotes, it never passes for shorter than what its sender wrote.
  claim result >= inside.sum(at => words_if_own(edition, letter, at))

  shown = selection.shown_passages(edition, letter, inside)
  var count = 0
  for index, at in inside {
    invariant count == tally(edition, letter, inside[..index], shown)
    invariant count >= inside[..index].sum(done => words_if_own(edition, letter, done))

    passage = edition.ledger.passages[at]
    is_own = passage.voice == letter and passage.role is :writing
    if shown.has(at) and (is_own or edition.is_addition(at)) {
      count += written_word_count(passage.text)
    }
  }

  count
}

// The rest of this file only helps the proofs.

// This lets a claim speak of what `measure` gives for any letter, even one that's left out.
pub spec fn measured(edition: Edition, letter: Int) -> Int {
  opaque
  if edition.standings.get(letter) is not some(:message | :rescued) { return 0 }
  inside = edition.passages_by_letter()[letter]
  tally(edition, letter, inside, selection.shown_passages(edition, letter, inside))
}

// This is the count for some of a letter's passages, such as those that a loop has been through.
pub spec fn tally(edition: Edition, letter: Int, passages: [Size], shown: Set<Size>) -> Int {
  passages.sum(at => if shown.has(at) { words_if_shown(edition, letter, at) } else { 0 })
}

pub spec fn words_if_shown(edition: Edition, letter: Int, at: Size) -> Int {
  passage = edition.ledger.passages.get(at) else return 0
  is_own = passage.voice == letter and passage.role is :writing
  if is_own or edition.is_addition(at) { written_word_count(passage.text) } else { 0 }
}

spec fn words_if_own(edition: Edition, letter: Int, at: Int) -> Int {
  passage = edition.ledger.passages.get(at) else return 0
  is_own = passage.voice == letter and passage.role is :writing
  if is_own { written_word_count(passage.text) } else { 0 }
}
