// Decides what each voice is, and takes the repeated passages out through the ledger.
import ./archive { Filed }
import ./identity { Identity }
import ./ledger { Ledger, Place }
import ./lines { lines_of, word_count }
import ./sources { Match, Quotation, Sources }
import ./transcript { Transcript }

pub type Standing =
  | message         // It's printed as a letter.
  | repeats(Match)  // It's a quotation of a printed letter.
  | unmatched       // It stays in the letter that quotes it.

pub type Edition {
  pub readonly ledger: Ledger,
  pub readonly standings: List<Standing>,
  writing: List<List<Size>>,  // each voice's paragraphs
}

pub fn Edition.new(archive: [Filed]) -> Edition {
  var transcript = Transcript {}
  for at, filed in archive { transcript.add_message(at, lines_of(filed.message.body)) }

  var edition = Edition.undecided(transcript), sources = Sources()
  edition.print_messages(archive, edit sources)
  edition.match_quotations(archive, sources)
  edition.remove_repetitions(sources)
  edition.remove_introductions()
  edition
}

fn Edition.undecided(take transcript: Transcript) -> Edition {
  var writing = List.filled_by(transcript.voices.size, _ => List<Size>())
  for at, passage in transcript.passages {
    if passage.role is :writing { writing[passage.voice].push(at) }
  }

  standings = List.filled(transcript.voices.size, Standing.unmatched)
  Edition { ledger: Ledger(transcript), standings, writing }
}

fn Edition.print_messages(edit self, archive: [Filed], edit sources: Sources) {
  for voice in 0..@standings.size {
    if @ledger.voices[voice].level > 0 { continue }
    message = archive[@ledger.voices[voice].message].message
    @standings[voice] = :message
    @print(voice, message.id, Identity.of_message(message), edit sources)
  }
}

fn Edition.print(edit self, voice: Size, id: Text?, identity: Identity, edit sources: Sources) {
  for at in @writing[voice] { @ledger.pin(at) }
  sources.add(voice, @ledger.voices[voice].message, id, identity, @ledger.passages, @writing[voice])
}

fn Edition.match_quotations(edit self, archive: [Filed], sources: Sources) {
  for voice in 0..@standings.size {
    if @ledger.voices[voice].level == 0 or @writing[voice].is_empty() { continue }
    if sources.identify(@quotation(archive, voice)) is some(found) {
      @standings[voice] = :repeats(found)
    }
  }
}

fn Edition.quotation(self, archive: [Filed], voice: Size) -> Quotation {
  quoted = @ledger.voices[voice]
  carrier = archive[quoted.message].message
  Quotation {
    identity: Identity.of_quotation(quoted.label, carrier),
    carrier,
    message: quoted.message,
    is_direct: quoted.level == 1,
    paragraphs: @paragraphs(voice),
  }
}

fn Edition.paragraphs(self, voice: Size) -> List<Str> {
  @writing[voice].map(at => @ledger.passages[at].words[..])
}

// A paragraph that isn't in the quoted letter is printed where it was added. Later replies that
// carry it along repeat it from there.
fn Edition.remove_repetitions(edit self, sources: Sources) {
  var additions = Map<(Size, Text), Size>()
  for voice in 0..@standings.size {
    :repeats(found) = @standings[voice] else continue
    places = sources.locate(found, @paragraphs(voice))

    // Two people may each type "Yes" into the same letter, so a letter's own quotation is all new.
    is_carried_along = not @is_letter(@parent(voice))
    for index, at in @writing[voice] {
      key = (found.voice, @ledger.passages[at].words)
      added = if is_carried_along { additions.get(key) } else { none }
      place = places[index] else added.map(first => whole_passage(first))
      if place is some(printed) and @ledger.remove(at, printed) { continue }
      @ledger.pin(at)
      additions[key] = at
    }
  }
}

// An introduction that says more than a heading does is printed the first time that it appears.
fn Edition.remove_introductions(edit self) {
  var firsts = Map<Text, Size>()
  for at in 0..@ledger.passages.size {
    if @ledger.passages[at].role is not :introduction { continue }
    match @standings[@ledger.passages[at].voice] {
      :repeats(found) if not found.is_disputed => @ledger.supersede(at)
      else => @print_once(at, edit firsts)
    }
  }
}

fn Edition.print_once(edit self, at: Size, edit firsts: Map<Text, Size>) {
  first = firsts.get_or_insert(@ledger.passages[at].words, at)
  if not @ledger.remove(at, whole_passage(first)) { @ledger.pin(at) }
}

fn whole_passage(at: Size) -> Place { Place { start: at, end: at + 1, offset: 0 } }

fn Edition.parent(self, voice: Size) -> Size {
  @ledger.voices[voice].parent else panic("a quotation is quoted by another voice")
}

pub fn Edition.is_letter(self, voice: Size) -> Bool { @standings[voice] is :message }

// Returns the voice of the letter in which this voice's passages are printed, if they aren't
// removed.
pub fn Edition.home(self, voice: Size) -> Size {
  var home = voice
  while not @is_letter(home) { home = @parent(home) }
  home
}

// A shorter letter than this takes less room to repeat than to look up.
const long_letter_words = 25

// Says whether a quotation is all of a long letter, and not lines that someone picked out.
pub fn Edition.is_long_and_whole(self, voice: Size) -> Bool {
  :repeats(found) = @standings[voice] else return false
  size = @word_count(voice)
  size >= long_letter_words
    and size >= @word_count(found.voice)
    and @writing[voice].all(at => not @ledger.is_printed(at))
}

fn Edition.word_count(self, voice: Size) -> Int {
  @paragraphs(voice).sum(words => word_count(words))
}
