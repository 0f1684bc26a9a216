// Records what's left out of the manuscript. A passage is printed unless the ledger removes it, and
// the ledger has to be shown the same words in print first. So a mistake in matching loses nothing.
import ./transcript { Passage, Transcript, Voice, is_nested }

// Where some words begin, in bytes, among the words of the passages `start..end`.
pub data Place { start: Size, end: Size, offset: Size }

pub fn Place.of_passage(at: Size) -> Place { Place { start: at, end: at + 1, offset: 0 } }

pub type Fate =
  | undecided       // It's printed, unless it's removed later.
  | pinned          // It's printed, and can't be removed.
  | removed(Place)  // Its words are printed there.
  | superseded      // It's an introduction, and a letter's heading says the same.

pub type Ledger {
  pub readonly voices: List<Voice>,
  pub readonly passages: List<Passage>,
  pub readonly fates: List<Fate>,
}
  claim @fates.size == @passages.size and is_nested(@voices)

  // **Text is removed only when the same words are printed elsewhere.**
  claim every at, fate in @fates {
    if fate is :removed(place) {
      place.end <= @fates.size
        and has_words_at(@passages, place, @passages[at].words.bytes)
        and every other in place.start..place.end { @fates[other] is :pinned }
    }
  }

  // Those words are all one voice's, and an introduction never stands in for writing.
  claim every at, fate in @fates {
    if fate is :removed(place) {
      place.end <= @passages.size and every other in place.start..place.end {
        @passages[other].role == @passages[at].role
          and @passages[other].voice == @passages[place.start].voice
      }
    }
  }

  // A signature is listed whole, so it's never pieced together from two.
  claim every at, fate in @fates {
    if fate is :removed(place) and @passages[at].role is :signature { place.end == place.start + 1 }
  }

  claim every at, fate in @fates {
    if fate is :superseded { @passages[at].role is :introduction }
  }

  // **Nobody's own writing is removed,** even if they wrote the same words before.
  claim every at, passage in @passages {
    if passage.role is :writing and @voices.get(passage.voice)?.level == 0 {
      @fates[at] is :undecided | :pinned
    }
  }

  // What's pinned stays pinned.
  claim every method {
    @voices == old @voices and @passages == old @passages and every at, fate in old @fates {
      if fate is :pinned { @fates[at] is :pinned }
    }
  }

// The words are all there, in order and together, and the last isn't the start of a longer one.
spec fn has_words_at(passages: [Passage], place: Place, words: [u8]) -> Bool {
  if not (place.start <= place.end <= passages.size) { return false }
  printed = passages[place.start..place.end].flat_map(passage => passage.words.bytes)
  end = place.offset + words.size
  end <= printed.size
    and printed[place.offset..end] == words
    and (end == printed.size or printed[end] == ' ')
}

pub fn Ledger.new(take transcript: Transcript) -> Ledger {
  fates = List.filled(transcript.passages.size, Fate.undecided)
  Ledger { voices: transcript.voices, passages: take transcript.passages, fates }
}

pub fn Ledger.is_printed(self, at: Size) -> Bool {
  claim result == (@fates[at] is not :removed(_) and @fates[at] is not :superseded)

  @fates[at] is :undecided | :pinned
}

pub fn Ledger.printed_signatures(self) -> List<Size> {
  claim every at, passage in @passages {
    result.has(at) == (passage.role is :signature and @is_printed(at))
  }

  var printed = List<Size>()
  for at, passage in @passages {
    if passage.role is :signature and @is_printed(at) { printed.push(at) }
  }

  printed
}

pub fn Ledger.pin(edit self, at: Size) {
  require at < @fates.size and @fates[at] is :undecided

  @fates[at] = :pinned
}

pub fn Ledger.supersede(edit self, at: Size) {
  require at < @fates.size and @fates[at] is :undecided and @passages[at].role is :introduction

  @fates[at] = :superseded
}

// Removes a passage if its words are at `place`, and says whether it did.
pub fn Ledger.remove(edit self, at: Size, place: Place) -> Bool {
  require at < @fates.size and @fates[at] is :undecided
  require place.start <= place.end <= @fates.size
  require @passages[at].role is not :signature or place.end == place.start + 1
  claim if result { @fates[at] == :removed(place) } else { @fates == old @fates }

  passage = @passages[at]
  if passage.role is :writing and @voices.get(passage.voice)?.level == 0 { return false }
  if not @fates[place.start..place.end].all(fate => fate is :pinned) { return false }
  printed = @passages[place.start..place.end]
  if not printed.all(each => each.role == passage.role and each.voice == printed[0].voice) {
    return false
  }

  if not is_at(@passages, place, passage.words.bytes) { return false }

  @fates[at] = :removed(place)
  true
}

fn is_at(passages: [Passage], place: Place, words: [u8]) -> Bool {
  require place.start <= place.end <= passages.size
  claim result == has_words_at(passages, place, words)

  var printed = List<u8>()
  for passage in passages[place.start..place.end] { printed.extend(passage.words.bytes) }
  end = place.offset + words.size
  end <= printed.size
    and printed[place.offset..end] == words
    and (end == printed.size or printed[end] == ' ')
}
