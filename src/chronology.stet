// Puts rescued letters in order among the messages. A position is only for sorting, and never
// becomes a letter's date.
import time { Date }
import ./archive { Filed }
import ./edition { Edition }

// A letter goes just before the message at `slot` in the archive. `day` orders the ones that share
// a slot.
type Position { slot: Size, day: Date? }

// Returns the voices that are letters.
pub fn letters_in_order(archive: [Filed], edition: Edition) -> List<Size> {
  claim every voice in result { voice < edition.standings.size and edition.is_letter(voice) }
  claim every voice in 0..edition.standings.size {
    if edition.is_letter(voice) { result.count_of(voice) == 1 }
  }

  voices = edition.ledger.voices
  var first_quoted_in = Map<Size, Size>()
  for at, standing in edition.standings {
    if standing is :repeats(found) {
      _ = first_quoted_in.get_or_insert(found.voice, voices[at].message)
    }
  }

  var positions = List<Position>(), letters = List<Size>()
  for at, voice in voices {
    invariant every each: Size {
      letters.count_of(each) == if each < at and edition.is_letter(each) { 1 } else { 0 }
    }

    original = if edition.standings[at] is :repeats(found) { voices[found.voice] } else { voice }
    if voice.parent is some(parent) and original.level > 0 {
      reply = match first_quoted_in.get(at) {
        some(message) if message < positions[parent].slot => message_position(archive, message)
        else => positions[parent]
      }

      positions.push(quoted_position(archive, voice.label.date.day, reply))
    } else {
      positions.push(message_position(archive, original.message))
    }

    if edition.is_letter(at) { letters.push(at) }
  }

  // The deeper that a letter is quoted, the earlier it was written.
  letters.sort_by(at => {
    Position { slot, day } = positions[at]
    (slot, voices[at].level == 0, day?.day_number() else Int.max_value(), -voices[at].level)
  })

  // That goes by the messages, but a lost letter may have quoted an undated one sooner.
  var earlier = undated_by_quoter(edition)
  add_fuller_copies(edition, edit earlier)
  var seen = Set<Size>(), placed = Map<Size, Size>()
  for letter in letters { place(letter, earlier, edit seen, edit placed) }
  letters.sort_by(at => placed[at])
  letters
}

// Lists, for each letter, the rescued letters with no date that it quotes.
fn undated_by_quoter(edition: Edition) -> Map<Size, List<Size>> {
  voices = edition.ledger.voices
  var undated = Map<Size, List<Size>>()
  for at, standing in edition.standings {
    parent = voices[at].parent else continue
    original = if standing is :repeats(found) { found.voice } else { Size(at) }
    if edition.standings[original] is :rescued and voices[original].label.date.day is none {
      undated.get_or_insert(edition.home(parent), []).push(original)
    }
  }

  undated
}

// Adds, for each shorter copy of a lost letter, the next fuller one whose date ties with its own.
fn add_fuller_copies(edition: Edition, edit earlier: Map<Size, List<Size>>) {
  voices = edition.ledger.voices
  var latest = Map<(Size, Date?), Size>()
  for shorter, fullest in edition.copies.fullest {
    _ = latest.get_or_insert((fullest, voices[fullest].label.date.day), fullest)
    tie = (fullest, voices[shorter].label.date.day)
    if latest.get(tie) is some(fuller) { earlier.get_or_insert(shorter, []).push(fuller) }
    latest[tie] = shorter
  }
}

// Adds a letter to `placed`, after any that have to be earlier and that aren't there yet.
// `seen` ends the search if two lost letters each seem to quote the other.
fn place(
  letter: Size,
  earlier: Map<Size, List<Size>>,
  edit seen: Set<Size>,
  edit placed: Map<Size, Size>,
) {
  if seen.has(letter) { return }
  seen.add(letter)
  if earlier.get(letter) is some(letters) {
    for each in letters { place(each, earlier, edit seen, edit placed) }
  }

  placed[letter] = placed.size
}

fn message_position(archive: [Filed], message: Size) -> Position {
  Position { slot: message, day: archive[message].message.sent?.day }
}

// A quoted letter goes at the end of its own day, unless the reply to it was written by then.
fn quoted_position(archive: [Filed], written: Date?, reply: Position) -> Position {
  day = written else return reply

  // Across time zones, a reply can have the previous day's date.
  if reply.day is some(replied) and -1 <= time.days_between(day, replied) <= 0 { return reply }
  slot = archive.partition_point(
    filed => filed.message.sent is some(sent) and not sent.day.is_after(day)
  )
  Position { slot, day }
}
