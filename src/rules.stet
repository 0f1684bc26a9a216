// States the rules in NOTES.md about a finished letter, for the claims in bodies.stet and
// letters.stet. A letter is known by its voice, and a passage by its position in the ledger.
import ./archive { Filed }
import ./choice { Choice }
import ./dates
import ./edition { Edition }
import ./lines { written_word_count }
import ./manuscript { Heading, Letter, Paragraph }
import ./transcript { Voice, is_within }

// Says whether `letter` is this voice's, and keeps all of the rules below.
pub spec fn is_letter_of(
  archive: [Filed],
  edition: Edition,
  choice: Choice,
  at: Int,
  letter: Letter,
) -> Bool {
  voice = edition.ledger.voices.get(at) else return false
  filed = archive.get(voice.message) else return false
  letter.voice == at
    and has_true_heading(filed, voice, choice, letter.heading)
    and letter.heading.is_background
      == not is_chosen(archive, edition, choice, at, counted_words(edition, letter.paragraphs))
    and names_source(filed, letter.notes)
    and loses_nothing(edition, at, letter.paragraphs)
    and is_faithful(edition, at, letter.paragraphs)
    and keeps_answered_lines(edition, at, letter.paragraphs)
}

// Rule 10: a letter is labeled as background just if this is false. `length` is its count of words.
pub spec fn is_chosen(
  archive: [Filed],
  edition: Edition,
  choice: Choice,
  at: Int,
  length: Int,
) -> Bool {
  voice = edition.ledger.voices.get(at) else return false
  filed = archive.get(voice.message) else return false
  choice.has_people_and_year(voice, filed.message)
    and if choice.min_words is some(min_words) and voice.level == 0 { length >= min_words.count }
}

// Rule 10: `--min-words` counts the writing that has no margin, or is marked +.
pub spec fn counted_words(edition: Edition, paragraphs: [Paragraph]) -> Int {
  paragraphs.sum(paragraph => counted_in_paragraph(edition, paragraph))
}

spec fn counted_in_paragraph(edition: Edition, paragraph: Paragraph) -> Int {
  at = paragraph.passage else return 0
  is_counted = edition.ledger.passages.get(at)?.role is some(:writing)
    and (paragraph.margin.is_empty() or paragraph.margin == "+ ")
  if is_counted { written_word_count(paragraph.text) } else { 0 }
}

// Rules 4 and 5: a letter is labeled just if it was quoted. Its date is then the one in its
// introduction, and otherwise the one that its Date header spells out, or else it has none.
spec fn has_true_heading(filed: Filed, voice: Voice, choice: Choice, heading: Heading) -> Bool {
  heading.is_rescued == (voice.level > 0)
    and if heading.is_rescued {
      heading.day == dates.written_in(voice.label.date.text)
        and heading.date_as_written == voice.label.date.text
        and heading.sender == choice.named_sender(voice.label.writer)
    } else {
      heading.day == filed.message.sent?.day
        and heading.date_as_written == filed.message.date_header
        and heading.sender == choice.named_sender(filed.message.sender)
        and if heading.day is some(day) { dates.is_in_header(filed.message.date_header, day) }
    }
}

// Rule 6: the first note lists the places of the message that the letter is, or was quoted in.
spec fn names_source(filed: Filed, notes: [Text]) -> Bool {
  notes.first() is some(note)
    and note.starts_with("Source: ")
    and note.contains(filed.whereabouts())
}

pub spec fn has_passage(paragraphs: [Paragraph], at: Int) -> Bool {
  any paragraph in paragraphs { paragraph.passage == at }
}

pub spec fn has_text(paragraphs: [Paragraph], text: Str) -> Bool {
  any paragraph in paragraphs { paragraph.text == text }
}

// Says whether the ledger counts on this letter to print a passage. Signatures go at the end of the
// manuscript, and a rescued letter's own introduction goes in its note.
pub spec fn is_owed(edition: Edition, letter: Int, at: Int) -> Bool {
  passage = edition.ledger.passages.get(at) else return false
  edition.ledger.fates[at] is :undecided | :pinned
    and edition.home_of(passage.voice) == letter
    and (passage.role is :writing or (passage.role is :introduction and passage.voice != letter))
}

// Rule 1: says whether a manuscript with these letters has to print a passage.
pub spec fn is_relied_on(edition: Edition, choice: Choice, letters: [Letter], at: Int) -> Bool {
  (choice.is_everything() and edition.ledger.fates.get(at) is some(:undecided | :pinned))
    or any letter in letters { relies_on(edition, letter.voice, at) }
}

// Says whether the ledger counts on a passage for words that a letter has, or quotes at any depth.
pub spec fn relies_on(edition: Edition, letter: Int, at: Int) -> Bool {
  any inside, passage in edition.ledger.passages {
    is_within(edition.ledger.voices, passage.voice, letter) and stands_for(edition, at, inside)
  }
}

pub spec fn stands_for(edition: Edition, printed: Int, at: Int) -> Bool {
  match edition.ledger.fates.get(at) {
    some(:removed(place)) => place.start <= printed < place.end
    some(:undecided | :pinned) => printed == at
    else => false
  }
}

// Rules 1, 2 and 4: the letter has all its own writing, and all that's printed nowhere else.
pub spec fn loses_nothing(edition: Edition, letter: Int, paragraphs: [Paragraph]) -> Bool {
  every at, passage in edition.ledger.passages {
    if is_owed(edition, letter, at) or (passage.role is :writing and passage.voice == letter) {
      has_passage(paragraphs, at)
    }
  }
}

// Rule 2: apart from the editor's marks, the paragraphs are this letter's passages, word for word,
// once each and in order. Its own writing has no margin, and anyone else's has one.
pub spec fn is_faithful(edition: Edition, letter: Int, paragraphs: [Paragraph]) -> Bool {
  (every paragraph in paragraphs {
    if paragraph.passage is some(at) { is_copy(edition, letter, at, paragraph) }
  })
    and every later in 0..paragraphs.size, earlier in 0..later {
      if paragraphs[earlier].passage is some(first) and paragraphs[later].passage is some(second) {
        first < second
      }
    }
}

pub spec fn is_copy(edition: Edition, letter: Int, at: Int, paragraph: Paragraph) -> Bool {
  passage = edition.ledger.passages.get(at) else return false
  paragraph.text == passage.text
    and is_within(edition.ledger.voices, passage.voice, letter)
    and (passage.role is :introduction or paragraph.margin.is_empty() == (passage.voice == letter))
}

// Rule 3: an answer between quoted lines keeps the lines it answers.
pub spec fn keeps_answered_lines(edition: Edition, letter: Int, paragraphs: [Paragraph]) -> Bool {
  every at in 0..edition.ledger.passages.size {
    if is_answered(edition, letter, at) { has_passage(paragraphs, at) }
  }
}

pub spec fn is_answered(edition: Edition, letter: Int, at: Int) -> Bool {
  any answer in 0..edition.ledger.passages.size, below in 0..edition.ledger.passages.size {
    answers(edition, letter, at, answer, below)
  }
}

// Says whether the letter's own paragraph at `answer` is between the quoted ones at `above` and
// `below`, and answers the first. It answers a signature that's right above it. Back to the
// previous answer, it also answers all the writing of the voice just above it, and of any that it
// quotes itself.
pub spec fn answers(edition: Edition, letter: Int, above: Int, answer: Int, below: Int) -> Bool {
  passages = edition.ledger.passages
  if not (0 <= above < answer < below < passages.size) { return false }
  voice = passages[above].voice
  passages[answer].voice == letter
    and passages[answer].role is :writing
    and is_quoted(edition, letter, above)
    and is_quoted(edition, letter, below)
    and if passages[above].role is :signature {
      answer == above + 1
    } else {
      (edition.ledger.voices.get(voice)?.parent == letter
          or (passages[answer - 1].voice == voice
            and passages[answer - 1].role is not :introduction))
        and every between in above + 1..answer {
          not (passages[between].role is :writing and is_owed(edition, letter, between))
        }
    }
}

// A signature counts as quoted lines, and an introduction doesn't.
pub spec fn is_quoted(edition: Edition, letter: Int, at: Int) -> Bool {
  passage = edition.ledger.passages.get(at) else return false
  passage.role is not :introduction
    and passage.voice != letter
    and is_within(edition.ledger.voices, passage.voice, letter)
}
