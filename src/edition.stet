// Decides what each voice is, and takes the repeated passages out through the ledger.
import ./additions { History, LetterCopy }
import ./archive { Filed }
import ./brackets
import ./copies { CopyRecord }
import ./identity { Identity }
import ./ledger { Ledger, Place }
import ./lines { word_count }
import ./rewrapping { EarlierWriting }
import ./signatures
import ./sources { Match, Quotation, Sources }
import ./transcript { Transcript, Voice, is_within }

pub type Standing =
  | message         // It's printed as a letter.
  | rescued         // It's a quotation that's printed as a letter.
  | repeats(Match)  // It's a quotation of a printed letter.
  | wordless        // It's a quotation with no writing of its own.

pub type Edition {
  pub readonly ledger: Ledger,
  pub readonly standings: List<Standing>,
  pub readonly writing: List<List<Size>>,  // each voice's paragraphs
  pub readonly sources: Sources,           // the letters, indexed for looking up quotations
  pub readonly copies: CopyRecord,
}
  claim @standings.size == @ledger.voices.size and @writing.size == @ledger.voices.size

  // Every message is a letter, and a quotation never passes for one.
  claim every voice, standing in @standings {
    (standing is :message) == (@ledger.voices[voice].level == 0)
  }

  claim every at, passage in @ledger.passages {
    passage.voice < @standings.size
      and if passage.role is :writing { @writing[passage.voice].has(at) }
  }

  // None of a rescued letter's writing is removed.
  claim every at, passage in @ledger.passages {
    if passage.role is :writing and @standings[passage.voice] is :rescued {
      @ledger.fates[at] is :pinned
    }
  }

  claim every method { @ledger.voices == old @ledger.voices }

spec fn has_every_writer(voices: [Voice], message_count: Int) -> Bool {
  every message in 0..message_count {
    any voice in voices { voice.level == 0 and voice.message == message }
  }
}

pub fn Edition.new(archive: [Filed]) -> Edition {
  claim has_every_writer(result.ledger.voices, archive.size)

  var edition = Edition.undecided(transcribe(archive))
  edition.print_messages(archive)
  edition.match_or_rescue(archive)
  edition.remove_repetitions()
  edition.remove_repeated_additions(archive)
  edition.remove_introductions()
  edition.remove_signatures()
  edition
}

fn transcribe(archive: [Filed]) -> Transcript {
  claim has_every_writer(result.voices, archive.size)

  var transcript = Transcript(), earlier = EarlierWriting()
  for at, filed in archive {
    writer = transcript.voices.size
    first = transcript.passages.size
    transcript.add_message(at, earlier.mend(brackets.marked_lines(filed.message.body)))
    earlier.add(transcript.passages[first..].filter_map(passage => {
      is_new = passage.voice == writer
        or (passage.role is :introduction and transcript.voices[passage.voice].parent == writer)
      if is_new { passage.words[..] } else { none }
    }))
  }

  transcript.passages = signatures.mark(transcript.voices, take transcript.passages)
  transcript
}

fn Edition.undecided(take transcript: Transcript) -> Edition {
  claim result.ledger.voices == (old transcript).voices

  var writing = List.filled_by(transcript.voices.size, _ => List<Size>())
  for at, passage in transcript.passages {
    edit paragraphs = writing[passage.voice]
    if passage.role is :writing { paragraphs.push(at) }
  }

  standings =
    transcript.voices.map(voice => if voice.level == 0 { Standing.message } else { :wordless })
  Edition {
    ledger: Ledger(transcript),
    standings,
    writing,
    sources: Sources(),
    copies: CopyRecord(),
  }
}

fn Edition.print_messages(edit self, archive: [Filed]) {
  for voice in 0..@standings.size {
    if @ledger.voices[voice].level > 0 { continue }
    message = archive[@ledger.voices[voice].message].message
    @print(voice, message.id, Identity.of_message(message))
  }
}

fn Edition.print(edit self, voice: Size, id: Text?, identity: Identity) {
  claim @standings == old @standings and @writing == old @writing
  claim every at in @writing[voice] { @ledger.fates[at] is :pinned }

  for at in @writing[voice] { @ledger.pin(at) }
  @sources.add(
    voice,
    @ledger.voices[voice].message,
    id,
    identity,
    @ledger.passages,
    @writing[voice],
  )
}

// The fullest copy of a lost letter goes first, so that it's the one that's rescued, and the others
// repeat it. Of two with as many words, that's the one that still has the lines that it answers. A
// later one is rescued too if its answers would otherwise lose their lines.
fn Edition.match_or_rescue(edit self, archive: [Filed]) {
  var quotations = List<Size>()
  for voice, quoted in @ledger.voices {
    if quoted.level > 0 and not @writing[voice].is_empty() { quotations.push(voice) }
  }

  sizes = List.filled_by(@standings.size, voice => @fullness(voice))
  quotations.sort_by(
    voice => (-sizes[voice], -@answer_count(voice), @ledger.voices[voice].label.date.is_empty())
  )
  for voice in quotations {
    invariant every each in quotations {
      each < @ledger.voices.size and @ledger.voices[each].level > 0
    }

    quotation = @quotation(archive, voice)
    identity = copy quotation.identity
    if @sources.identify(quotation) is some(found) {
      if copies.find_stand_ins(archive, self, voice, found.voice) is some(stand_ins) {
        @copies.add_repetition(voice, stand_ins)
        @standings[voice] = :repeats(found)
        continue
      }

      @copies.add_shorter(voice, found.voice)
    }

    @print(voice, none, identity)
    @standings[voice] = :rescued
  }
}

// Lists the passages of a voice and of all that it quotes.
pub fn Edition.passages_within(self, voice: Size) -> List<Size> {
  voices = @ledger.voices
  var end = voice + 1
  while voices.get(end) is some(next) and next.level > voices[voice].level { end += 1 }

  passages = @ledger.passages
  first = passages.partition_point(each => voices[each.voice].message < voices[voice].message)
  var inside = List<Size>()
  for at in first..passages.size {
    if passages[at].voice >= end { break }
    if passages[at].voice >= voice { inside.push(at) }
  }

  inside
}

// Counts the paragraphs that are right under something that this voice quotes.
fn Edition.answer_count(self, voice: Size) -> Int {
  @writing[voice].count(at => @ledger.passages.get(at - 1) is some(above) and above.voice > voice)
}

pub fn Edition.quotation(self, archive: [Filed], voice: Size) -> Quotation {
  quoted = @ledger.voices[voice]
  carrier = archive[quoted.message].message
  Quotation {
    identity: Identity.of_quotation(quoted.label, carrier),
    carrier,
    message: quoted.message,
    is_direct: quoted.level == 1,
    paragraphs: @paragraphs(voice),
  }
}

fn Edition.paragraphs(self, voice: Size) -> List<Str> {
  @writing[voice].map(at => @ledger.passages[at].words[..])
}

pub fn Edition.places(self, voice: Size, found: Match) -> List<Place?> {
  @sources.locate(found, @paragraphs(voice), (index, place) => {
    additions.is_ahead_of_question(@ledger, @writing[voice][index], place.start)
  })
}

fn Edition.remove_repetitions(edit self) {
  for voice in 0..@standings.size {
    :repeats(found) = @standings[voice] else continue
    places = @places(voice, found)
    for index, at in @writing[voice] {
      if places[index] is some(printed) and not @ledger.remove(at, printed) { @ledger.pin(at) }
    }
  }
}

// A paragraph that isn't in the quoted letter is printed where it was added. Later replies that
// carry it along repeat it from there.
fn Edition.remove_repeated_additions(edit self, archive: [Filed]) {
  var history = History()
  for voice in 0..@standings.size {
    :repeats(found) = @standings[voice] else continue
    quoted = LetterCopy(archive, self, voice, found.voice)
    for index, first in history.add(quoted, @ledger.passages) {
      at = quoted.added[index].passage
      if not @ledger.remove(at, Place.of_passage(first)) { @ledger.pin(at) }
    }
  }
}

// An introduction that says more than a heading does may have someone's own words in it. So it
// stays in each letter that has it, and isn't printed again where that letter is quoted.
fn Edition.remove_introductions(edit self) {
  var firsts = Map<Text, Size>()
  for at in 0..@ledger.passages.size {
    if @ledger.passages[at].role is not :introduction { continue }
    voice = @ledger.passages[at].voice
    match @standings[voice] {
      :rescued => @ledger.pin(at)
      :repeats(found) if not (found.is_disputed or found.tells_more) => @ledger.supersede(at)
      _ if @is_letter(@parent(voice)) => {
        _ = firsts.get_or_insert(@ledger.passages[at].words, at)
        @ledger.pin(at)
      }
      else => @print_once(at, edit firsts)
    }
  }
}

// A signature is printed once, at the end of the manuscript.
fn Edition.remove_signatures(edit self) {
  var firsts = Map<Text, Size>()
  for at in 0..@ledger.passages.size {
    if @ledger.passages[at].role is not :signature { continue }
    @print_once(at, edit firsts)
  }
}

fn Edition.print_once(edit self, at: Size, edit firsts: Map<Text, Size>) {
  first = firsts.get_or_insert(@ledger.passages[at].words, at)
  if not @ledger.remove(at, Place.of_passage(first)) { @ledger.pin(at) }
}

pub fn Edition.parent(self, voice: Size) -> Size {
  @ledger.voices[voice].parent else panic("a quotation is quoted by another voice")
}

pub fn Edition.is_letter(self, voice: Size) -> Bool { @standings[voice] is :message | :rescued }

// Returns the voice of the letter in which this voice's passages are printed, if they aren't
// removed.
pub fn Edition.home(self, voice: Size) -> Size {
  claim result == @home_of(voice)

  var home = voice
  while not @is_letter(home) { home = @parent(home) }

  home
}

// This is the nearest letter that the voice is in, and there always is one.
pub spec fn Edition.home_of(self, voice: Int) -> Int {
  decreases max(voice, 0)
  claim if 0 <= voice < @standings.size {
    0 <= result <= voice
      and @standings[result] is :message | :rescued
      and is_within(@ledger.voices, voice, result)
  }

  if @standings.get(voice) is some(:message | :rescued) { return voice }
  parent = @ledger.voices.get(voice)?.parent else return voice
  @home_of(parent)
}

// Says whether `inside` is the passages before `end` of a letter and of all that it quotes, in
// order.
pub spec fn Edition.lists(self, letter: Int, inside: [Size], end: Int) -> Bool {
  (every i in 0..inside.size, j in 0..i { inside[j] < inside[i] })
    and (every at in inside {
      at < end
        and at < @ledger.passages.size
        and is_within(@ledger.voices, @ledger.passages[at].voice, letter)
    })
    and every at, passage in @ledger.passages {
      if at < end and is_within(@ledger.voices, passage.voice, letter) { inside.has(at) }
    }
}

// Lists, for each voice that's a letter, its passages and those of everything that it quotes.
pub fn Edition.passages_by_letter(self) -> List<List<Size>> {
  claim result.size == @standings.size
  claim every letter, inside in result {
    if @is_letter(letter) { @lists(letter, inside, @ledger.passages.size) }
  }

  var lists = List.filled_by(@standings.size, _ => List<Size>())
  for at, passage in @ledger.passages {
    invariant every letter, inside in lists {
      if @is_letter(letter) { @lists(letter, inside, at) }
    }

    spec before = lists
    var next: Size? = passage.voice
    while next is some(voice) {
      // The letters that this passage is inside have it now, apart from those still ahead.
      invariant every letter in 0..lists.size {
        is_ahead = next is some(each) and is_within(@ledger.voices, each, letter)
        is_inside = is_within(@ledger.voices, passage.voice, letter)
        (not is_ahead or is_inside)
          and lists[letter]
            == if is_inside and not is_ahead and @is_letter(letter) {
              before[letter] + [at]
            } else {
              before[letter]
            }
      }

      if @is_letter(voice) { lists[voice].push(at) }
      next = @ledger.voices[voice].parent
    }
  }

  lists
}

// Returns the passage in which this one's words are printed.
pub fn Edition.original(self, at: Size) -> Size {
  if @ledger.fates[at] is :removed(place) { place.start } else { at }
}

// Returns the letter that has that passage.
pub fn Edition.printing_letter(self, at: Size) -> Size {
  @home(@ledger.passages[@original(at)].voice)
}

// Returns the voice of the message that this voice is in.
pub fn Edition.carrier(self, voice: Size) -> Size {
  @ledger.voices.partition_point(each => each.message < @ledger.voices[voice].message)
}

// Measures how much of a letter a voice has, by the compared words in its own writing.
pub fn Edition.fullness(self, voice: Size) -> Int {
  @paragraphs(voice).sum(words => word_count(words))
}
