// Compares the copies of a lost letter, by the lines that each keeps above its answers.
import ./lines { word_count }
import ./phrases { distinctive_words, find_words }
import ./transcript { Passage }

// The words of the quoted paragraphs above an answer, and of the answer's first paragraph.
// `start..end` is all the writing from there to the next quoted lines.
type Exchange { lines: List<Text>, answer: Text, start: Size, end: Size }

// A letter's own words, and the places among them where it answers something.
pub type Dialogue { writing: Text, exchanges: List<Exchange> }

// `shown` lists the paragraphs that the letter has.
pub fn Dialogue.new(letter: Size, passages: [Passage], shown: [Size]) -> Dialogue {
  var writing = "", exchanges = List<Exchange>(), lines = List<Text>()
  for run in shown.chunks_by(at => passages[at].voice == letter) {
    words = run.map(at => passages[at].words)
    if passages[run[0]].voice != letter {
      lines = words
      continue
    }

    start = writing.size
    writing.add(words.join(""))
    if not lines.is_empty() {
      exchanges.push(Exchange { lines, answer: words[0], start, end: writing.size })
    }
  }

  Dialogue { writing, exchanges }
}

pub fn Dialogue.has_answers(self) -> Bool { not @exchanges.is_empty() }

// Finds, for each answer, the first of the others that has it under the same lines. Returns none if
// this has lines above an answer that none of them has above that answer.
pub fn Dialogue.find_among(self, others: [Dialogue]) -> List<Size>? {
  var found = List<Size>()
  for exchange in @exchanges {
    found.push(try others.find_where(other => other.shows(exchange)))
  }

  found
}

// Says whether this has lines above an answer that the other has without them. Unless they're known
// to be one letter, they may share a few words such as "Dear Ann," by chance.
pub fn Dialogue.explains(self, other: Dialogue, is_same_letter: Bool) -> Bool {
  @exchanges.any(exchange => {
    (is_same_letter or word_count(exchange.answer) >= distinctive_words)
      and find_words(other.writing, exchange.answer) is not none
      and not other.shows(exchange)
  })
}

// Copies may be cut short, or divided into paragraphs differently.
fn Dialogue.shows(self, wanted: Exchange) -> Bool {
  @exchanges.any(exchange => {
    above = exchange.lines.join("")
    wanted.lines.all(words => find_words(above, words) is not none)
      and find_words(@writing, wanted.answer, exchange.start) is some(at)
      and at < exchange.end
  })
}
