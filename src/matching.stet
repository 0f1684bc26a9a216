// Decides what each voice is. A quotation either repeats a letter, or is rescued as one.
part of edition

fn Edition.print_messages(edit self, archive: [Filed]) {
  for voice in 0..@standings.size {
    if @ledger.voices[voice].level > 0 { continue }
    message = archive[@ledger.voices[voice].message].message
    @print(voice, message.id, Identity.of_message(message))
  }
}

fn Edition.print(edit self, voice: Size, id: Text?, identity: Identity) {
  claim @standings == old @standings and @writing == old @writing
  claim every at in @writing[voice] { @ledger.fates[at] is :pinned }

  for at in @writing[voice] { @ledger.pin(at) }
  @sources.add(
    voice,
    @ledger.voices[voice].message,
    id,
    identity,
    @ledger.passages,
    @writing[voice],
  )
}

// The fullest copy of a lost letter goes first, so that it's the one that's rescued, and the others
// repeat it. Of two with as many words, that's the one that still has the lines that it answers. A
// later one is rescued too if its answers would otherwise lose their lines.
fn Edition.match_or_rescue(edit self, archive: [Filed]) {
  var quotations = List<Size>()
  for voice, quoted in @ledger.voices {
    if quoted.level > 0 and not @writing[voice].is_empty() { quotations.push(voice) }
  }

  sizes = List.filled_by(@standings.size, voice => @fullness(voice))
  quotations.sort_by(
    voice => (-sizes[voice], -@answer_count(voice), @ledger.voices[voice].label.date.is_empty())
  )
  for voice in quotations {
    invariant every each in quotations {
      each < @ledger.voices.size and @ledger.voices[each].level > 0
    }

    quotation = @quotation(archive, voice)
    identity = copy quotation.identity
    if @sources.identify(quotation) is some(found) {
      if copies.find_stand_ins(archive, self, voice, found.voice) is some(stand_ins) {
        @copies.add_repetition(voice, stand_ins)
        @standings[voice] = :repeats(found)
        continue
      }

      @copies.add_shorter(voice, found.voice)
    }

    @print(voice, none, identity)
    @standings[voice] = :rescued
  }
}

// Measures how much of a letter a voice has, by the compared words in its own writing.
pub fn Edition.fullness(self, voice: Size) -> Int {
  @paragraphs(voice).sum(words => compared_word_count(words))
}

// Counts the paragraphs that are right under something that this voice quotes.
fn Edition.answer_count(self, voice: Size) -> Int {
  @writing[voice].count(at => @ledger.passages.get(at - 1) is some(above) and above.voice > voice)
}

pub fn Edition.quotation(self, archive: [Filed], voice: Size) -> Quotation {
  quoted = @ledger.voices[voice]
  carrier = archive[quoted.message].message
  Quotation {
    identity: Identity.of_quotation(quoted.label, carrier),
    carrier,
    message: quoted.message,
    is_direct: quoted.level == 1,
    paragraphs: @paragraphs(voice),
  }
}

fn Edition.paragraphs(self, voice: Size) -> List<Str> {
  @writing[voice].map(at => @ledger.passages[at].words[..])
}

// Finds where each of a quotation's paragraphs is printed, if it is.
pub fn Edition.places(self, voice: Size, found: Match) -> List<Place?> {
  @sources.locate(found, @paragraphs(voice), (index, place) => {
    additions.is_ahead_of_question(@ledger, @writing[voice][index], place.start)
  })
}
