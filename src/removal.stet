// Takes the four kinds of repetition out through the ledger, once every quotation has been matched.
part of edition

fn Edition.remove_quoted_writing(edit self) {
  for voice in 0..@standings.size {
    :repeats(found) = @standings[voice] else continue
    places = @places(voice, found)
    for index, at in @writing[voice] {
      if places[index] is some(printed) and not @ledger.remove(at, printed) { @ledger.pin(at) }
    }
  }
}

// A paragraph that isn't in the quoted letter is printed where it was added. Later replies that
// carry it along repeat it from there.
fn Edition.remove_repeated_additions(edit self, archive: [Filed]) {
  var history = History()
  for voice in 0..@standings.size {
    :repeats(found) = @standings[voice] else continue
    quoted = LetterCopy(archive, self, voice, found.voice)
    for index, first in history.add(quoted, @ledger.passages) {
      at = quoted.added[index].passage
      if not @ledger.remove(at, Place.of_passage(first)) { @ledger.pin(at) }
    }
  }
}

// An introduction that says more than a heading does may have someone's own words in it. So it
// stays in each letter that has it, and isn't printed again where that letter is quoted.
fn Edition.remove_introductions(edit self) {
  var firsts = Map<Text, Size>()
  for at in 0..@ledger.passages.size {
    if @ledger.passages[at].role is not :introduction { continue }
    voice = @ledger.passages[at].voice
    match @standings[voice] {
      :rescued => @ledger.pin(at)
      :repeats(found) if not (found.is_disputed or found.tells_more) => @ledger.supersede(at)
      _ if @is_letter(@parent(voice)) => {
        _ = firsts.get_or_insert(@ledger.passages[at].words, at)
        @ledger.pin(at)
      }
      else => @print_once(at, edit firsts)
    }
  }
}

// A signature is printed once, at the end of the manuscript.
fn Edition.remove_signatures(edit self) {
  var firsts = Map<Text, Size>()
  for at in 0..@ledger.passages.size {
    if @ledger.passages[at].role is not :signature { continue }
    @print_once(at, edit firsts)
  }
}

fn Edition.print_once(edit self, at: Size, edit firsts: Map<Text, Size>) {
  first = firsts.get_or_insert(@ledger.passages[at].words, at)
  if not @ledger.remove(at, Place.of_passage(first)) { @ledger.pin(at) }
}
