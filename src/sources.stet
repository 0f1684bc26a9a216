// Finds the printed letter that a quotation came from, and where each of its paragraphs is.
import time
import ./identity { Identity }
import ./ledger { Place }
import ./lines { compared_word_count }
import ./mailboxes { Message }
import ./phrases { PhraseIndex, distinctive_words, find_words }
import ./transcript { Passage }

// A subject such as "Hello", or none, may be used for years. Only this many of its letters on each
// side of a quotation are taken to be the same conversation.
const nearby_letters = 100

// The writing of one voice, with the words of each paragraph.
pub data Quotation {
  identity: Identity,
  carrier: read Message,  // the message that it's in
  message: Size,          // the carrier's position in the archive
  is_direct: Bool,        // It isn't inside another quotation.
  paragraphs: List<Str>,
}

pub data Match {
  source: Size,
  voice: Size,
  is_disputed: Bool,  // The words are the same, but the writer or the date isn't.
  tells_more: Bool,   // The quotation has a name or a date that the letter lacks.
}

// A printed letter. A line feed in `words` stands where something else interrupts its writing.
type Source {
  voice: Size,
  message: Size,
  id: Text?,  // the Message-ID, or none if the letter is itself a quotation
  identity: Identity,
  words: Text,
  paragraphs: List<Paragraph>,
}

type Paragraph { passage: Size, start: Size, end: Size }

pub type Sources {
  sources: List<Source>,
  phrases: PhraseIndex,
  by_topic: Map<Text, List<Size>>,
  by_id: Map<Text, Size>,
}

pub fn Sources.new() -> Sources {
  Sources { sources: [], phrases: PhraseIndex(), by_topic: Map(), by_id: Map() }
}

// Adds the letter whose paragraphs are the passages at `own`.
pub fn Sources.add(
  edit self,
  voice: Size,
  message: Size,
  id: Text?,
  identity: Identity,
  passages: [Passage],
  own: [Size],
) {
  var words = "", paragraphs = List<Paragraph>()
  for passage in own {
    if paragraphs.last() is some(last) and last.passage + 1 != passage { words.add(" \n") }
    start = words.size
    words.add(passages[passage].words)
    paragraphs.push(Paragraph { passage, start, end: words.size })
  }

  source = @sources.size
  @phrases.add(source, words)
  edit on_topic = @by_topic.get_or_insert(identity.topic, [])
  on_topic.insert(on_topic.partition_point(at => @sources[at].message <= message), source)
  if id is some(known) { @by_id[known] = source }
  @sources.push(Source { voice, message, id, identity, words, paragraphs })
}

// Returns none if the quotation seems to be of a letter that isn't printed.
pub fn Sources.identify(self, quotation: Quotation) -> Match? {
  source = try (@likeliest(quotation, @exact_sources(quotation))
    else @altered_source(quotation)
    else @scattered_source(quotation))
  Match {
    source,
    voice: @sources[source].voice,
    is_disputed: @sources[source].disputes(quotation),
    tells_more: quotation.identity.tells_more_than(@sources[source].identity),
  }
}

// Lists the voices of the letters that have all of a quotation, or a distinctive paragraph of it.
pub fn Sources.sharing_words(self, quotation: Quotation) -> List<Size> {
  var sharing = @exact_sources(quotation)
  for words in quotation.paragraphs {
    if compared_word_count(words) < distinctive_words { continue }
    sharing.append(@exact_sources(Quotation { ..quotation, paragraphs: [words] }))
  }

  sharing.map(at => @sources[at].voice)
}

// Returns the position in the archive of the message that this one replies to.
pub fn Sources.replied_to(self, reply: Message) -> Size? {
  @sources[try @by_id.get(try reply.references.last())].message
}

fn Sources.exact_sources(self, quotation: Quotation) -> List<Size> {
  is_distinctive =
    quotation.paragraphs.sum(words => compared_word_count(words)) >= distinctive_words
  candidates = @phrases.candidates(quotation.paragraphs) else @conversation(quotation)
  candidates.filter(at => {
    source = @sources[at]
    source.offsets_in_order(quotation.paragraphs) is not none
      and (is_distinctive or source.is_related(quotation))
  })
}

// Finds a letter that was changed as it was quoted, or had answers typed into it.
fn Sources.altered_source(self, quotation: Quotation) -> Size? {
  words = quotation.paragraphs.join("")
  closest = @phrases.closest(words)
  if closest is some(overlap)
      and overlap.shared * 2 >= overlap.total
      and overlap.shared + phrases.phrase_words > distinctive_words
      and @sources[overlap.text].is_related(quotation) {
    return overlap.text
  }

  // The answers may be longer than the letter that they're typed into.
  previous = @likeliest(quotation, @conversation(quotation))
  [previous, closest?.text].filter_map(at => at).first_where(at => {
    @sources[at].is_related(quotation) and @sources[at].is_mostly_in(quotation, words)
  })
}

// Finds the first of several letters that a quotation was pieced together from.
fn Sources.scattered_source(self, quotation: Quotation) -> Size? {
  if not quotation.paragraphs.all(words => @find_anywhere(words) is not none) { return none }
  @find_anywhere(try quotation.paragraphs.first())?.0
}

fn Sources.conversation(self, quotation: Quotation) -> List<Size> {
  referenced = quotation.carrier.references.filter_map(id => @by_id.get(id))
  on_topic = @by_topic.get(quotation.identity.topic) else return referenced
  now = on_topic.partition_point(at => @sources[at].message < quotation.message)
  referenced
    + on_topic[..now].last_items(nearby_letters)
    + on_topic[now..].first_items(nearby_letters)
}

// Prefers the letter that's being replied to, and then the latest one before the quotation.
fn Sources.likeliest(self, quotation: Quotation, candidates: [Size]) -> Size? {
  candidates.min_by(at => {
    source = @sources[at]
    distance = quotation.message - source.message
    (not source.is_replied_to(quotation), source.disputes(quotation), distance < 0, distance.abs())
  })
}

// Returns a place for each paragraph that's printed, in the matched letter or in another. In an
// altered copy, `is_typed_in` says whether a paragraph only happens to have the words at a place.
pub fn Sources.locate(
  self,
  found: Match,
  paragraphs: [Str],
  is_typed_in: fn(Size, Place) -> Bool,
) -> List<Place?> {
  source = @sources[found.source]
  if source.offsets_in_order(paragraphs) is some(offsets) {
    return List.filled_by(paragraphs.size, at => source.place(offsets[at], paragraphs[at].size))
  }

  var places = List<Place?>(), next: Size = 0
  for index, words in paragraphs {
    if source.find_among_changes(words, next) is some(offset)
        and not is_typed_in(index, source.place(offset, words.size)) {
      places.push(source.place(offset, words.size))
      next = offset + words.size
    } else {
      places.push(@find_anywhere(words)?.1)
    }
  }

  places
}

fn Sources.find_anywhere(self, words: Str) -> (Size, Place)? {
  if compared_word_count(words) < distinctive_words { return none }
  for at in reverse try @phrases.candidates([words]) {
    source = @sources[at]
    if find_words(source.words, words) is some(offset) {
      return (at, source.place(offset, words.size))
    }
  }

  none
}

fn Source.is_replied_to(self, quotation: Quotation) -> Bool {
  quotation.is_direct and @id is some(id) and quotation.carrier.references.last() == id
}

fn Source.disputes(self, quotation: Quotation) -> Bool {
  if @is_replied_to(quotation) { return false }
  is_later = @identity.day() is some(day)
    and quotation.carrier.sent is some(sent)
    and time.days_between(sent.day, day) > 1
  is_carrier = @id is not none and @message == quotation.message
  is_later or is_carrier or @identity.contradicts(quotation.identity)
}

fn Source.is_related(self, quotation: Quotation) -> Bool {
  is_same_conversation = @identity.topic == quotation.identity.topic
    or (@id is some(id) and quotation.carrier.references.has(id))
  is_same_conversation and not @disputes(quotation)
}

fn Source.offsets_in_order(self, paragraphs: [Str]) -> List<Size>? {
  var offsets = List<Size>(), next: Size = 0
  for words in paragraphs {
    offset = try find_words(@words, words, next)
    offsets.push(offset)
    next = offset + words.size
  }

  offsets
}

// A short paragraph may be an answer that was typed in, and that the letter happens to contain. So
// it only counts if it comes next in the letter, or is one of the letter's later paragraphs.
fn Source.find_among_changes(self, words: Str, next: Size) -> Size? {
  offset = find_words(@words, words, next)
  if compared_word_count(words) >= distinctive_words {
    return offset else find_words(@words, words)
  }

  if offset == next { return next }
  @paragraphs.first_where(
    each => each.start >= next and @words[each.start..each.end] == words
  )?.start
}

// A letter of a word or two, such as "Thanks!", turns up in too many others to count. So do the
// greeting and ending that make up most of a short one, and a note such as "I love you.", unless
// the quotation begins with it or is in a reply to it.
fn Source.is_mostly_in(self, quotation: Quotation, words: Str) -> Bool {
  found = @paragraphs
    .map(each => @words[each.start..each.end])
    .filter(own => find_words(words, own) is not none)
  count = found.sum(own => compared_word_count(own))
  if found.size == @paragraphs.size {
    return count >= distinctive_words
      or (count > 2 and (find_words(words, found[0]) == 0 or @is_replied_to(quotation)))
  }

  count * 2 >= compared_word_count(@words)
    and found.any(own => compared_word_count(own) >= distinctive_words)
}

fn Source.place(self, offset: Size, size: Size) -> Place {
  first = @paragraphs[@paragraphs.partition_point(each => each.end <= offset)]
  last = @paragraphs[@paragraphs.partition_point(each => each.end < offset + size)]
  Place { start: first.passage, end: last.passage + 1, offset: offset - first.start }
}
