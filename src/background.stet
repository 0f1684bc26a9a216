// Finds the letters that have to be printed with the chosen ones.
import ./edition { Edition }

// Returns the chosen letters and their background. `contents` is `edition.passages_by_letter()`.
pub fn letters_to_print(edition: Edition, contents: [List<Size>], chosen: [Size]) -> Set<Size> {
  var printed = Set<Size>(), waiting = copy chosen
  while waiting.pop() is some(letter) {
    if not printed.has(letter) {
      printed.add(letter)
      waiting.extend(needed_for(edition, contents[letter]).keys())
    }

    if waiting.is_empty() { waiting = needed_for_introductions(edition, printed) }
  }

  printed
}

// Finds the letters that these passages quote, those in which their words are printed, and those
// that keep the lines above a lost letter's answers.
fn needed_for(edition: Edition, inside: [Size]) -> Set<Size> {
  passages = edition.ledger.passages
  var needed = Set<Size>()
  for at in inside {
    if passages[at].role is not :writing { continue }
    needed.add(edition.printing_letter(at))
    if edition.standings[passages[at].voice] is :repeats(found) { needed.add(found.voice) }
    if edition.line_keepers.get(passages[at].voice) is some(keepers) { needed.extend(keepers) }
  }

  needed
}

// An introduction that was removed may have someone's own words in it. Unrelated letters often have
// the same one, so the first of those is needed only if no printed letter has it.
fn needed_for_introductions(edition: Edition, printed: Set<Size>) -> List<Size> {
  passages = edition.ledger.passages
  var in_print = Set<Text>(), removed = List<Size>()
  for at, passage in passages {
    if passage.role is not :introduction or not printed.has(edition.home(passage.voice)) {
      continue
    }

    if edition.ledger.is_printed(at) { in_print.add(passage.words) }
    if edition.ledger.fates[at] is :removed(_) { removed.push(at) }
  }

  removed.filter(at => not in_print.has(passages[at].words)).map(at => edition.printing_letter(at))
}

// Lists the passages that are printed at the end, for the signatures that the letters have or
// quote.
pub fn signatures_to_print(
  edition: Edition,
  contents: [List<Size>],
  letters: [Size],
) -> List<Size> {
  var used = Set<Size>()
  for letter in letters {
    for at in contents[letter] {
      if edition.ledger.passages[at].role is :signature { used.add(edition.original(at)) }
    }
  }

  edition.ledger.printed_signatures().filter(at => used.has(at))
}
