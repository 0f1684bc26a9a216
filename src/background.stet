// Finds the letters that have to be printed with the chosen ones.
import ./archive { Filed }
import ./copies
import ./edition { Edition }
import ./rules

// Returns the chosen letters and their background. `contents` is `edition.passages_by_letter()`.
pub fn letters_to_print(
  archive: [Filed],
  edition: Edition,
  contents: [List<Size>],
  chosen: [Size],
) -> Set<Size> {
  proved require is_contents(edition, contents)
  claim every letter in chosen { result.has(letter) }
  claim has_originals(edition, result, [])

  line_keepers = copies.line_keepers(archive, edition)
  var printed = Set<Size>(), waiting = copy chosen
  while waiting.pop() is some(letter) {
    invariant every each in chosen { printed.has(each) or waiting.has(each) }
    invariant has_originals(edition, printed, waiting)

    if not printed.has(letter) {
      printed.add(letter)
      waiting.extend(needed_for(edition, line_keepers, contents[letter]).keys())
    }

    if waiting.is_empty() { waiting = needed_for_introductions(edition, printed) }
  }

  printed
}

spec fn is_contents(edition: Edition, contents: [List<Size>]) -> Bool {
  contents.size == edition.standings.size and every letter, inside in contents {
    if edition.standings[letter] is :message | :rescued {
      edition.lists(letter, inside, edition.ledger.passages.size)
    }
  }
}

// Says whether all the writing that the printed letters rely on is in one that's printed or
// waiting.
spec fn has_originals(edition: Edition, printed: Set<Size>, waiting: [Size]) -> Bool {
  every letter in 0..edition.standings.size, at in 0..edition.ledger.passages.size {
    passage = edition.ledger.passages[at]
    home = edition.home_of(passage.voice)
    if printed.has(letter)
        and edition.standings[letter] is :message | :rescued
        and passage.role is :writing
        and rules.relies_on(edition, letter, at) {
      printed.has(home) or waiting.has(home)
    }
  }
}

// Finds the letters that these passages quote, those in which their words are printed, and those
// that keep the lines above a lost letter's answers.
fn needed_for(edition: Edition, line_keepers: Map<Size, List<Size>>, inside: [Size]) -> Set<Size> {
  claim every at in inside, original in 0..edition.ledger.passages.size {
    passage = edition.ledger.passages[original]
    if passage.role is :writing and rules.stands_for(edition, original, at) {
      result.has(edition.home_of(passage.voice))
    }
  }

  passages = edition.ledger.passages
  var needed = Set<Size>()
  for at in inside {
    if passages[at].role is not :writing { continue }
    needed.add(edition.printing_letter(at))
    if edition.standings[passages[at].voice] is :repeats(found) { needed.add(found.voice) }
    if line_keepers.get(passages[at].voice) is some(keepers) { needed.extend(keepers) }
  }

  needed
}

// An introduction that was removed may have someone's own words in it. Unrelated letters often have
// the same one, so the first of those is needed only if no printed letter has it.
fn needed_for_introductions(edition: Edition, printed: Set<Size>) -> List<Size> {
  passages = edition.ledger.passages
  var in_print = Set<Text>(), removed = List<Size>()
  for at, passage in passages {
    if passage.role is not :introduction or not printed.has(edition.home(passage.voice)) {
      continue
    }

    if edition.ledger.is_printed(at) { in_print.add(passage.words) }
    if edition.ledger.fates[at] is :removed(_) { removed.push(at) }
  }

  removed.filter(at => not in_print.has(passages[at].words)).map(at => edition.printing_letter(at))
}

// Lists the passages that are printed at the end, for the signatures that the letters have or
// quote.
pub fn signatures_to_print(
  edition: Edition,
  contents: [List<Size>],
  letters: [Size],
) -> List<Size> {
  proved require is_contents(edition, contents)
  proved require every letter in letters {
    letter < edition.standings.size and edition.is_letter(letter)
  }

  claim every letter in letters, at in 0..edition.ledger.passages.size {
    if edition.ledger.passages[at].role is :signature and rules.relies_on(edition, letter, at) {
      result.has(at)
    }
  }

  var used = Set<Size>()
  for index, letter in letters {
    invariant every done in 0..index, at in 0..edition.ledger.passages.size {
      if edition.ledger.passages[at].role is :signature
          and rules.relies_on(edition, letters[done], at) {
        used.has(at)
      }
    }

    used.add_all(signatures_among(edition, contents[letter]))
  }

  edition.ledger.printed_signatures().filter(at => used.has(at))
}

fn signatures_among(edition: Edition, inside: [Size]) -> Set<Size> {
  claim every at in inside, original in 0..edition.ledger.passages.size {
    if edition.ledger.passages[original].role is :signature
        and rules.stands_for(edition, original, at) {
      result.has(original)
    }
  }

  var signatures = Set<Size>()
  for at in inside {
    if edition.ledger.passages[at].role is :signature { signatures.add(edition.original(at)) }
  }

  signatures
}
