// Compares the copies of a lost letter, by the lines that each keeps above its answers. That
// decides which of them are rescued, and which have to be printed together. A copy is known by its
// voice.
import ./archive { Filed }
import ./edition { Edition }
import ./lines { compared_word_count }
import ./phrases { distinctive_words, find_words }
import ./selection

// What's found out about the copies as they're matched, from the fullest down.
pub type CopyRecord {
  // For each shorter copy that's rescued too, the fullest. Fuller ones come first.
  pub readonly fullest: Map<Size, Size>,
  // For each copy that has answers but isn't rescued, the rescued ones that keep their lines.
  stand_ins: Map<Size, List<Size>>,
}

pub fn CopyRecord.new() -> CopyRecord { CopyRecord { fullest: Map(), stand_ins: Map() } }

pub fn CopyRecord.fullest_of(self, letter: Size) -> Size { @fullest.get(letter) else letter }

// Records a copy that's rescued even though it matches `original`.
pub fn CopyRecord.add_shorter(edit self, voice: Size, original: Size) {
  @fullest[voice] = @fullest_of(original)
}

pub fn CopyRecord.add_repetition(edit self, voice: Size, take stand_ins: List<Size>) {
  if not stand_ins.is_empty() { @stand_ins[voice] = stand_ins }
}

// Lists the rescued copies that keep the lines above the answers in this copy of `original`.
// Returns none if it would keep some that no rescued copy does, and so has to be rescued too.
pub fn find_stand_ins(
  archive: [Filed],
  edition: Edition,
  voice: Size,
  original: Size,
) -> List<Size>? {
  if edition.standings[original] is not :rescued { return [] }
  dialogue = Dialogue(archive, edition, voice)
  if not dialogue.has_answers() { return [] }

  // The original comes first, since it has to be printed with this copy anyway.
  rescued = rescued_copies(archive, edition, voice, original).sorted_by(at => at != original)
  found = try dialogue.find_among(rescued.map(letter => Dialogue(archive, edition, letter)))
  found.map(at => rescued[at])
}

// Finds, for any copy of a lost letter, the rescued ones that keep the lines above its answers.
// Even a rescued copy may have an answer whose lines are only in another. The fullest stands for
// the whole letter, so it relies on every shorter one.
//
// This compares each pair of lost letters that share a paragraph, so it's slow if thousands do.
pub fn line_keepers(archive: [Filed], edition: Edition) -> Map<Size, List<Size>> {
  record = edition.copies
  var dialogues = Map<Size, Dialogue>(), keepers_by_copy = copy record.stand_ins
  for voice, standing in edition.standings {
    if standing is :rescued { dialogues[voice] = Dialogue(archive, edition, voice) }
  }

  answering = dialogues.keys().filter(voice => dialogues[voice].has_answers())
  for voice in answering + record.stand_ins.keys() {
    original = if edition.standings[voice] is :repeats(found) { found.voice } else { voice }
    rescued = rescued_copies(archive, edition, voice, original)
    if rescued.size == 1 { continue }

    dialogue = Dialogue(archive, edition, voice)
    keepers: List<Size> = if original == voice { [voice] } else { record.stand_ins[voice] }
    for other in rescued {
      is_same_letter = record.fullest_of(other) == record.fullest_of(original)
      if record.fullest.get(voice) == other or dialogue.explains(dialogues[other], is_same_letter) {
        keepers_by_copy.get_or_insert(other, []).extend(keepers)
      }
    }
  }

  keepers_by_copy
}

fn rescued_copies(archive: [Filed], edition: Edition, voice: Size, original: Size) -> List<Size> {
  fullest = edition.copies.fullest_of(original)
  var rescued = Set.of([fullest])
  for shorter, its_fullest in edition.copies.fullest {
    if its_fullest == fullest { rescued.add(shorter) }
  }

  // A copy with many words of its own is rescued as if it were another letter.
  sharing = edition.sources.sharing_words(edition.quotation(archive, voice))
  rescued.extend(sharing.filter(at => edition.standings[at] is :rescued))
  rescued.keys()
}

// The words of the quoted paragraphs above an answer, and of the answer's first paragraph.
// `start..end` is all the writing from there to the next quoted lines.
type Exchange { lines: List<Text>, answer: Text, start: Size, end: Size }

// A letter's own words, and the places among them where it answers something.
type Dialogue { writing: Text, exchanges: List<Exchange> }

// Works out what a quotation shows as a rescued letter, going by the letters that are known so far.
fn Dialogue.new(archive: [Filed], edition: Edition, letter: Size) -> Dialogue {
  passages = edition.ledger.passages
  shown = selection.paragraphs_if_rescued(archive, edition, letter)
  var writing = "", exchanges = List<Exchange>(), lines = List<Text>()
  for run in shown.chunks_by(at => passages[at].voice == letter) {
    words = run.map(at => passages[at].words)
    if passages[run[0]].voice != letter {
      lines = words
      continue
    }

    start = writing.size
    writing.add(words.join(""))
    if not lines.is_empty() {
      exchanges.push(Exchange { lines, answer: words[0], start, end: writing.size })
    }
  }

  Dialogue { writing, exchanges }
}

fn Dialogue.has_answers(self) -> Bool { not @exchanges.is_empty() }

// Finds, for each answer, the first of the others that has it under the same lines. Returns none if
// this has lines above an answer that none of them has above that answer.
fn Dialogue.find_among(self, others: [Dialogue]) -> List<Size>? {
  var found = List<Size>()
  for exchange in @exchanges {
    found.push(try others.find_where(other => other.shows(exchange)))
  }

  found
}

// Says whether this has lines above an answer that the other has without them. Unless they're known
// to be one letter, they may share a few words such as "Dear Ann," by chance.
fn Dialogue.explains(self, other: Dialogue, is_same_letter: Bool) -> Bool {
  @exchanges.any(exchange => {
    (is_same_letter or compared_word_count(exchange.answer) >= distinctive_words)
      and find_words(other.writing, exchange.answer) is not none
      and not other.shows(exchange)
  })
}

// Copies may be cut short, or divided into paragraphs differently.
fn Dialogue.shows(self, wanted: Exchange) -> Bool {
  @exchanges.any(exchange => {
    above = exchange.lines.join("")
    wanted.lines.all(words => find_words(above, words) is not none)
      and find_words(@writing, wanted.answer, exchange.start) is some(at)
      and at < exchange.end
  })
}
