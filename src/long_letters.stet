// Tells a quotation that's all of a long letter from lines that someone picked out. A reply that's
// written under the first keeps only its questions.
import ./archive { Filed }
import ./edition { Edition }
import ./sources { Match }

// A shorter letter than this takes less room to repeat than to look up.
const long_letter_words = 25

// This goes by what a finished edition has matched and removed.
pub fn is_long_and_whole(edition: Edition, voice: Size) -> Bool {
  matched: Match? = if edition.standings[voice] is :repeats(found) { found } else { none }
  is_all_of_a_long_letter(edition, voice, matched, _ => {
    edition.writing[voice].all(at => not edition.ledger.is_printed(at))
  })
}

// This is a forecast for use during matching, so it goes by the letters that are known so far.
pub fn seems_long_and_whole(archive: [Filed], edition: Edition, voice: Size) -> Bool {
  matched = edition.sources.identify(edition.quotation(archive, voice))
  is_all_of_a_long_letter(edition, voice, matched, found => {
    edition.places(voice, found).all(place => place is not none)
  })
}

// A quotation that matches no letter is its own original. `adds_nothing` says whether all its
// paragraphs are printed elsewhere, which can be slow to find out.
fn is_all_of_a_long_letter(
  edition: Edition,
  voice: Size,
  matched: Match?,
  adds_nothing: fn(Match) -> Bool,
) -> Bool {
  whole = edition.copies.fullest_of(matched?.voice else voice)

  // One paragraph of a lost letter was probably picked out.
  if edition.standings[whole] is not :message and edition.writing[whole].size == 1 { return false }
  size = edition.fullness(voice)
  size >= long_letter_words
    and size >= edition.fullness(whole)
    and (matched is not some(found) or adds_nothing(found))
}
