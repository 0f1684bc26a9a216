// An edition says what each voice is, and where each passage is printed. matching.stet decides the
// first and removal.stet the second. They're parts of this module, so nothing else can change one.
part matching, removal

import ./additions { History, LetterCopy }
import ./archive { Filed }
import ./copies { CopyRecord }
import ./identity { Identity }
import ./ledger { Ledger, Place }
import ./lines { compared_word_count }
import ./sources { Match, Quotation, Sources }
import ./transcript { Transcript, is_within }
import ./transcription { has_every_writer, transcribe }

pub type Standing =
  | message         // It's printed as a letter.
  | rescued         // It's a quotation that's printed as a letter.
  | repeats(Match)  // It's a quotation of a printed letter.
  | wordless        // It's a quotation with no writing of its own.

pub type Edition {
  pub readonly ledger: Ledger,
  pub readonly standings: List<Standing>,
  pub readonly writing: List<List<Size>>,  // each voice's paragraphs
  pub readonly sources: Sources,           // the letters, indexed for looking up quotations
  pub readonly copies: CopyRecord,
}
  claim @standings.size == @ledger.voices.size and @writing.size == @ledger.voices.size

  // Every message is a letter, and a quotation never passes for one.
  claim every voice, standing in @standings {
    (standing is :message) == (@ledger.voices[voice].level == 0)
  }

  claim every at, passage in @ledger.passages {
    passage.voice < @standings.size
      and if passage.role is :writing { @writing[passage.voice].has(at) }
  }

  // None of a rescued letter's writing is removed.
  claim every at, passage in @ledger.passages {
    if passage.role is :writing and @standings[passage.voice] is :rescued {
      @ledger.fates[at] is :pinned
    }
  }

  claim every method { @ledger.voices == old @ledger.voices }

pub fn Edition.new(archive: [Filed]) -> Edition {
  claim has_every_writer(result.ledger.voices, archive.size)

  var edition = Edition.undecided(transcribe(archive))
  edition.print_messages(archive)
  edition.match_or_rescue(archive)
  edition.remove_quoted_writing()
  edition.remove_repeated_additions(archive)
  edition.remove_introductions()
  edition.remove_signatures()
  edition
}

fn Edition.undecided(take transcript: Transcript) -> Edition {
  claim result.ledger.voices == (old transcript).voices

  var writing = List.filled_by(transcript.voices.size, _ => List<Size>())
  for at, passage in transcript.passages {
    edit paragraphs = writing[passage.voice]
    if passage.role is :writing { paragraphs.push(at) }
  }

  standings =
    transcript.voices.map(voice => if voice.level == 0 { Standing.message } else { :wordless })
  Edition {
    ledger: Ledger(transcript),
    standings,
    writing,
    sources: Sources(),
    copies: CopyRecord(),
  }
}

pub fn Edition.parent(self, voice: Size) -> Size {
  @ledger.voices[voice].parent else panic("a quotation is quoted by another voice")
}

pub fn Edition.is_letter(self, voice: Size) -> Bool { @standings[voice] is :message | :rescued }

// Returns the voice of the letter in which this voice's passages are printed, if they aren't
// removed.
pub fn Edition.home(self, voice: Size) -> Size {
  claim result == @home_of(voice)

  var home = voice
  while not @is_letter(home) { home = @parent(home) }

  home
}

// This is the nearest letter that the voice is in, and there always is one.
pub spec fn Edition.home_of(self, voice: Int) -> Int {
  decreases max(voice, 0)
  claim if 0 <= voice < @standings.size {
    0 <= result <= voice
      and @standings[result] is :message | :rescued
      and is_within(@ledger.voices, voice, result)
  }

  if @standings.get(voice) is some(:message | :rescued) { return voice }
  parent = @ledger.voices.get(voice)?.parent else return voice
  @home_of(parent)
}

// Says whether `inside` is the passages before `end` of a letter and of all that it quotes, in
// order.
pub spec fn Edition.lists(self, letter: Int, inside: [Size], end: Int) -> Bool {
  (every i in 0..inside.size, j in 0..i { inside[j] < inside[i] })
    and (every at in inside {
      at < end
        and at < @ledger.passages.size
        and is_within(@ledger.voices, @ledger.passages[at].voice, letter)
    })
    and every at, passage in @ledger.passages {
      if at < end and is_within(@ledger.voices, passage.voice, letter) { inside.has(at) }
    }
}

// Lists the passages of a voice and of all that it quotes.
pub fn Edition.passages_within(self, voice: Size) -> List<Size> {
  voices = @ledger.voices
  var end = voice + 1
  while voices.get(end) is some(next) and next.level > voices[voice].level { end += 1 }

  passages = @ledger.passages
  first = passages.partition_point(each => voices[each.voice].message < voices[voice].message)
  var inside = List<Size>()
  for at in first..passages.size {
    if passages[at].voice >= end { break }
    if passages[at].voice >= voice { inside.push(at) }
  }

  inside
}

// Lists, for each voice that's a letter, its passages and those of everything that it quotes.
pub fn Edition.passages_by_letter(self) -> List<List<Size>> {
  claim result.size == @standings.size
  claim every letter, inside in result {
    if @is_letter(letter) { @lists(letter, inside, @ledger.passages.size) }
  }

  var lists = List.filled_by(@standings.size, _ => List<Size>())
  for at, passage in @ledger.passages {
    invariant every letter, inside in lists {
      if @is_letter(letter) { @lists(letter, inside, at) }
    }

    spec before = lists
    var next: Size? = passage.voice
    while next is some(voice) {
      // The letters that this passage is inside have it now, apart from those still ahead.
      invariant every letter in 0..lists.size {
        is_ahead = next is some(each) and is_within(@ledger.voices, each, letter)
        is_inside = is_within(@ledger.voices, passage.voice, letter)
        (not is_ahead or is_inside)
          and lists[letter]
            == if is_inside and not is_ahead and @is_letter(letter) {
              before[letter] + [at]
            } else {
              before[letter]
            }
      }

      if @is_letter(voice) { lists[voice].push(at) }
      next = @ledger.voices[voice].parent
    }
  }

  lists
}

// Returns the passage in which this one's words are printed.
pub fn Edition.original(self, at: Size) -> Size {
  if @ledger.fates[at] is :removed(place) { place.start } else { at }
}

// Returns the letter that has that passage.
pub fn Edition.printing_letter(self, at: Size) -> Size {
  @home(@ledger.passages[@original(at)].voice)
}

// Says whether a paragraph was inside a quotation, but isn't in the quoted letter.
pub fn Edition.is_addition(self, at: Size) -> Bool {
  passage = @ledger.passages[at]
  passage.role is :writing and @standings[passage.voice] is :repeats(_) and @ledger.is_printed(at)
}

// Returns the voice of the message that this voice is in.
pub fn Edition.carrier(self, voice: Size) -> Size {
  @ledger.voices.partition_point(each => each.message < @ledger.voices[voice].message)
}
