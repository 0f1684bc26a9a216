// Decides which quoted paragraphs have to stay because something is written under them.

// One paragraph of a letter, or of something that it quotes.
pub data Part {
  voice: Size,
  quoted_by: Size? = none,
  is_answer: Bool,  // It's new in this letter, and not a repetition.
  // It asks nothing, and is part of a long letter that's quoted whole.
  is_background: Bool = false,
}

// Says whether `part` is from a letter that the answer at `answer` could be replying to: the one
// that's just above it, the one that its writer is quoting, or the one that it was typed into.
fn is_addressed(part: Part, parts: [Part], answer: Size) -> Bool {
  require 0 < answer < parts.size

  part.voice == parts[answer - 1].voice
    or part.quoted_by == parts[answer].voice
    or part.voice == parts[answer].voice
}

spec fn is_next_answer(parts: [Part], at: Int, answer: Int) -> Bool {
  0 <= at < answer < parts.size
    and parts[answer].is_answer
    and every between in at..answer { not parts[between].is_answer }
}

// Says, for each part, whether it's a quotation that an answer depends on.
pub fn answered(parts: [Part]) -> List<Bool> {
  claim result.size == parts.size

  // **An answer between quoted lines keeps the lines it answers:** back to the previous answer, all
  // that's from the letter just above it, or from the letter that its writer is quoting.
  claim every at in 0..parts.size, answer in 0..parts.size, below in 0..parts.size {
    if is_next_answer(parts, at, answer)
        and answer < below
        and not parts[below].is_answer
        and (parts[at].voice == parts[answer - 1].voice
          or parts[at].quoted_by == parts[answer].voice) {
      result[at]
    }
  }

  // Even the last answer never loses a question that's just above it.
  claim every at in 1..parts.size {
    if parts[at].is_answer and not parts[at - 1].is_answer and not parts[at - 1].is_background {
      result[at - 1]
    }
  }

  // A quotation with nothing written under it isn't kept.
  claim every at in 0..parts.size {
    if result[at] {
      any answer in 0..parts.size { is_next_answer(parts, at, answer) }
    }
  }

  // A reply that's all written under a letter is like one that's all written above it.
  keeps_background = is_interleaved(parts)
  var kept = List.filled(parts.size, false), next_answer: Size? = none
  for at, part in reverse parts {
    invariant if next_answer is some(answer) {
      at <= answer < parts.size
        and parts[answer].is_answer
        and every between in at..answer { not parts[between].is_answer }
    } else {
      every later in at..parts.size { not parts[later].is_answer }
    }

    if part.is_answer {
      next_answer = at
    } else if next_answer is some(answer) {
      kept[at] = is_addressed(part, parts, answer) and (keeps_background or not part.is_background)
    }
  }

  kept
}

fn is_interleaved(parts: [Part]) -> Bool {
  claim every above in 0..parts.size, answer in 0..parts.size, below in 0..parts.size {
    if above < answer < below
        and not parts[above].is_answer
        and parts[answer].is_answer
        and not parts[below].is_answer {
      result
    }
  }

  first = parts.find_where(part => not part.is_answer) else return false
  last = parts.find_last_where(part => not part.is_answer) else return false
  parts[first..last].any(part => part.is_answer)
}
