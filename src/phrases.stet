// Finds texts by the runs of four words in them. All text here is as `lines.words_of` gives it.
// Phrases are known by their hashes, so an answer is a suggestion that the caller has to confirm.
import xxh

pub const phrase_words = 4

// Fewer words than this, such as "Yes, I would love to.", could be the same by chance.
pub const distinctive_words = 8

// A phrase that's in more texts than this says nothing about which one is being quoted.
const most_texts_for_a_vote = 32

// The texts that have a phrase are a linked list in `entries`, with the newest first.
type Posting { newest: u32, count: u32 }
type Entry { text: u32, older: u32? }

pub type PhraseIndex { postings: Map<u64, Posting>, entries: List<Entry> }

pub fn PhraseIndex.new() -> PhraseIndex { PhraseIndex { postings: Map(), entries: [] } }

pub fn PhraseIndex.add(edit self, text: Size, words: Str) {
  for phrase in phrases_in(words) {
    known = @postings.get(phrase)
    if known is some(posting) and @entries[posting.newest].text == text { continue }
    @entries.push(Entry { text: u32(text), older: known?.newest })
    @postings[phrase] = Posting { newest: u32(@entries.size - 1), count: (known?.count else 0) + 1 }
  }
}

// Lists the texts that could contain all of the parts. Returns none if every part is too short to
// look up.
pub fn PhraseIndex.candidates(self, parts: [Str]) -> List<Size>? {
  var rarest: Posting? = none
  for part in parts {
    for phrase in phrases_in(part) {
      posting = @postings.get(phrase) else return []
      if rarest is not some(best) or posting.count < best.count { rarest = posting }
    }
  }

  @texts_of(try rarest)
}

// How many of some words' different phrases are in one text.
pub data Overlap { text: Size, shared: Int, total: Int }

pub fn PhraseIndex.closest(self, words: Str) -> Overlap? {
  phrases = Set.of(phrases_in(words))
  var votes = Map<Size, Int>()
  for phrase in phrases {
    if @postings.get(phrase) is some(posting) and posting.count <= most_texts_for_a_vote {
      for text in @texts_of(posting) { votes.increment(text) }
    }
  }

  votes
    .map((text, shared) => Overlap { text, shared, total: phrases.size })
    .max_by(each => each.shared)
}

fn PhraseIndex.texts_of(self, posting: Posting) -> List<Size> {
  var texts = List<Size>(), next: u32? = posting.newest
  while next is some(at) {
    texts.push(@entries[at].text)
    next = @entries[at].older
  }

  texts
}

fn phrases_in(words: Str) -> List<u64> {
  var bounds = List<Size>(), phrases = List<u64>()
  for at, byte in words.bytes {
    if byte == ' ' { bounds.push(at) }
  }

  bounds.push(words.size)
  for last in phrase_words..bounds.size {
    phrases.push(xxh.xxh64(words.bytes[bounds[last - phrase_words]..bounds[last]]))
  }

  phrases
}

// Returns where `part` first is in `words` at or after `from`, as whole words.
pub fn find_words(words: Str, part: Str, from: Size = 0) -> Size? {
  var start = from
  while words.bytes.slice(start, words.size)?.find_bytes(part) is some(distance) {
    end = start + distance + part.size
    if end == words.size or words[end] == ' ' { return start + distance }
    start += distance + 1
  }

  none
}
