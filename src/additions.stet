// Tells a paragraph that was typed into a quotation from one that's only being quoted again. Two
// people may each type "Yes", so it goes by where the paragraph is, as well as by its words.
import ./archive { Filed }
import ./edition { Edition }
import ./ledger { Ledger, Place }
import ./lines { compared_word_count }
import ./phrases { distinctive_words }
import ./transcript { Passage }

// Says whether the short quoted paragraph at `at` can't be the printed `answer`, because the
// quotation doesn't come to that one's question until later.
pub fn is_ahead_of_question(ledger: Ledger, at: Size, answer: Size) -> Bool {
  passages = ledger.passages
  own = passages[at]
  question = passages.get(answer - 1) else return false

  // A rescued copy has its questions and answers in one voice, so the longer is the question.
  is_question = is_in_letter(ledger, question, passages[answer].voice)
    and (question.voice != passages[answer].voice or question.words.size > own.words.size)
  if not is_question or compared_word_count(own.words) >= distinctive_words { return false }

  not comes_to(ledger, at, question.words, step: -1)
    and comes_to(ledger, at, question.words, step: 1)
}

// Says whether a quotation runs on from `from` to a paragraph of these words, with no interruption.
fn comes_to(ledger: Ledger, from: Size, words: Str, step: Int) -> Bool {
  var at = from + step
  while ledger.passages.get(at) is some(next)
      and is_in_letter(ledger, next, ledger.passages[from].voice) {
    if next.words == words { return true }
    at += step
  }

  false
}

// Says whether a passage beside a voice's own is more of that voice, or of something that it
// quotes.
fn is_in_letter(ledger: Ledger, passage: Passage, voice: Size) -> Bool {
  inner = ledger.voices[passage.voice]
  outer = ledger.voices[voice]
  passage.voice == voice or (inner.message == outer.message and inner.level > outer.level)
}

// A position in a printed passage's words, in bytes.
type Point { passage: Size, offset: Size }

// This tells an addition from every other in its copy.
type Spot {
  words: Text,
  above: Point?,  // where the nearest quoted lines above it end, in the letter that they're from
  after: Text?,   // the words of the paragraph just above it, if that's an addition too
  rank: Int = 0,  // how many earlier ones are alike in all of those
}

// A paragraph that's in a copy of a letter, but isn't in the letter.
pub type Addition {
  pub readonly passage: Size,
  spot: Spot,
  below: Point? = none,  // where the quoted lines resume
}

// Lists the additions among one quotation's paragraphs, once the ledger has decided all the others.
fn among(ledger: Ledger, paragraphs: [Size]) -> List<Addition> {
  if not paragraphs.any(at => ledger.fates[at] is :undecided) { return [] }

  // The lines above an answer may be those of a letter that this one quotes.
  passages = ledger.passages
  voice = passages[paragraphs[0]].voice
  start = 1 + (passages[..paragraphs[0]].find_last_where(each => each.voice <= voice) else -1)

  var added = List<Addition>(), closed: Size = 0, ranks = Map<Spot, Int>()
  var above: Point? = none, after: Text? = none
  for at in start..=paragraphs[paragraphs.size - 1] {
    passage = passages[at]
    if passage.role is not :writing { continue }
    if ledger.fates[at] is not :undecided {
      (first, last) = ends_in_print(ledger, at)
      for edit addition in added[closed..] { addition.below = first }
      closed = added.size

      // Nobody answers "Dear Ann,".
      is_greeting = above is none and passages[last.passage].words.ends_with(",")
      if not is_greeting { above = last }
    } else if passage.voice == voice {
      spot = Spot { words: passage.words, above, after }
      added.push(Addition { passage: at, spot: Spot { ..spot, rank: ranks.get(spot) else 0 } })
      ranks.increment(spot)
    }

    after = if ledger.fates[at] is :undecided { passage.words } else { none }
  }

  added
}

fn ends_in_print(ledger: Ledger, at: Size) -> (Point, Point) {
  place = if ledger.fates[at] is :removed(printed) { printed } else { Place.of_passage(at) }
  last = place.end - 1
  skipped = ledger.passages[place.start..last].sum(each => each.words.size)
  (
    Point { passage: place.start, offset: place.offset },
    Point { passage: last, offset: place.offset + ledger.passages[at].words.size - skipped },
  )
}

// One copy of `letter`, in the message at that position in the archive. `carried_from` lists the
// messages that it's known to be quoted from, and is none if it's a letter's own quotation.
pub type LetterCopy {
  letter: Size,
  message: Size,
  carried_from: List<Size>?,
  pub readonly added: List<Addition>,
}

// `voice` is a quotation that repeats `letter`.
pub fn LetterCopy.new(archive: [Filed], edition: Edition, voice: Size, letter: Size) -> LetterCopy {
  LetterCopy {
    letter,
    message: edition.ledger.voices[voice].message,
    carried_from: carried_from(archive, edition, voice),
    added: among(edition.ledger, edition.writing[voice]),
  }
}

// Lists the messages that a quotation came along with: the one that its letter quotes, and the one
// that's replied to. Returns none for a letter's own quotation.
fn carried_from(archive: [Filed], edition: Edition, voice: Size) -> List<Size>? {
  var outermost = voice
  while not edition.is_letter(edition.parent(outermost)) { outermost = edition.parent(outermost) }
  if outermost == voice { return none }

  voices = edition.ledger.voices
  var messages = List<Size>()
  if edition.standings[outermost] is :repeats(found)
      and edition.standings[found.voice] is :message {
    messages.push(voices[found.voice].message)
  }

  if edition.sources.replied_to(archive[voices[voice].message].message) is some(at) {
    messages.push(at)
  }

  messages
}

// An addition that a message has, and the passage in which it's printed.
type Sighting { addition: Addition, message: Size, printed: Size }

// The copies so far. Both keys begin with the letter that's copied.
pub type History { sightings: Map<(Size, Text), List<Sighting>>, holders: Set<(Size, Size)> }

pub fn History.new() -> History { History { sightings: Map(), holders: Set() } }

// Returns the passage that prints each of the copy's additions. For a new one, that's its own.
pub fn History.add(edit self, quoted: LetterCopy, passages: [Passage]) -> List<Size> {
  printed = @trace(quoted, passages)
  for index, addition in quoted.added {
    sighting = Sighting { addition, message: quoted.message, printed: printed[index] }
    @sightings.get_or_insert((quoted.letter, addition.spot.words), []).push(sighting)
  }

  @holders.add((quoted.letter, quoted.message))
  printed
}

// Each earlier addition accounts for one paragraph, and one that's in its very spot comes first.
fn History.trace(self, quoted: LetterCopy, passages: [Passage]) -> List<Size> {
  unmoved = quoted.added.map(addition => {
    @latest(quoted, addition, earlier => earlier.spot == addition.spot)?.printed
  })

  var printed = List<Size>(), taken = Set.of(quoted.added.map(addition => addition.spot))
  for index, addition in quoted.added {
    // A new paragraph above it may stand for its question, as "[snip]" does.
    is_under_new = addition.spot.after is not none and (index == 0 or unmoved[index - 1] is none)
    if unmoved[index] is some(first) {
      printed.push(first)
    } else if @latest(quoted, addition, earlier => {
      addition.may_be(earlier, is_under_new, passages) and not taken.has(earlier.spot)
    }) is some(moved) {
      taken.add(moved.addition.spot)
      printed.push(moved.printed)
    } else {
      printed.push(addition.passage)
    }
  }

  printed
}

// Finds the addition's words in a message that the copy could have come from. If none of those that
// are known has a copy, that's any message.
fn History.latest(
  self,
  quoted: LetterCopy,
  addition: Addition,
  fits: fn(Addition) -> Bool,
) -> Sighting? {
  origins = (try quoted.carried_from).filter(message => @holders.has((quoted.letter, message)))
  sightings = try @sightings.get((quoted.letter, addition.spot.words))
  sightings.last_where(
    each => (origins.is_empty() or origins.has(each.message)) and fits(each.addition)
  )
}

// Says whether this could be the earlier one, though a paragraph was typed above it, or the lines
// that it answered were cut out, changed or cut short. Under any other lines, it's an answer to
// those.
fn Addition.may_be(self, earlier: Addition, is_under_new: Bool, passages: [Passage]) -> Bool {
  above = @spot.above else return true
  if above == earlier.spot.above { return true }
  if @below != earlier.below { return false }
  is_under_new
    or (above.passage == earlier.spot.above?.passage
      and passages[above.passage].words.count("?") == 1)
}
