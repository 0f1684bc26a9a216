// Decides which quoted paragraphs have to stay because something is written under them.

// One paragraph of a letter, or of something that it quotes.
pub data Part {
  voice: Size,
  quoted_by: Size? = none,
  is_answer: Bool,  // It's new in this letter, and not a repetition.
  // It asks nothing, and is part of a long letter that's quoted whole.
  is_bulk: Bool = false,
  is_signature: Bool = false,   // It's a recurring signature, inside a quotation.
  is_introduced: Bool = false,  // A line such as "Ann wrote:" comes just before it.
}

// Says whether `part` is from a letter that the answer at `answer` could be replying to: the one
// that's just above it, the one that its writer is quoting, or the one that it was typed into. An
// answer under a signature could be to the signature's letter, or to the lines above the signature.
fn is_addressed(part: Part, parts: [Part], answer: Size, is_inline: Bool) -> Bool {
  require 0 < answer < parts.size

  part.voice == parts[..answer].last_where(each => not each.is_signature)?.voice
    or (is_inline and part.voice == parts[answer - 1].voice)
    or part.quoted_by == parts[answer].voice
    or part.voice == parts[answer].voice
}

// A signature may have several paragraphs.
fn is_signature_just_above(parts: [Part], at: Size, answer: Size) -> Bool {
  require at < answer < parts.size

  not parts[answer].is_introduced
    and parts[at..answer].all(each => each.is_signature and each.voice == parts[at].voice)
}

pub spec fn is_next_answer(parts: [Part], at: Int, answer: Int) -> Bool {
  0 <= at < answer < parts.size
    and parts[answer].is_answer
    and every between in at..answer { not parts[between].is_answer }
}

// Says, for each part, whether it's a quotation that an answer depends on.
pub fn answered(parts: [Part]) -> List<Bool> {
  claim result.size == parts.size

  // **An answer between quoted lines keeps the lines it answers:** back to the previous answer, all
  // that's from the letter just above it, or from the letter that its writer is quoting. The
  // quoted line below it may be a signature.
  claim every at in 0..parts.size, answer in 0..parts.size, below in 0..parts.size {
    if is_next_answer(parts, at, answer)
        and answer < below
        and not parts[below].is_answer
        and not parts[at].is_signature
        and (parts[at].voice == parts[answer - 1].voice
          or parts[at].quoted_by == parts[answer].voice) {
      result[at]
    }
  }

  // A signature stays just when an answer is right under it, and more quoted lines follow.
  claim every at in 0..parts.size, answer in 0..parts.size {
    if parts[at].is_signature and is_next_answer(parts, at, answer) {
      result[at]
        == (not parts[answer].is_introduced
          and (every rest in at..answer {
            parts[rest].is_signature and parts[rest].voice == parts[at].voice
          })
          and any below in answer + 1..parts.size { not parts[below].is_answer })
    }
  }

  // Even the last answer never loses a question that's just above it, or has only signatures
  // between.
  claim every at in 0..parts.size, answer in 0..parts.size {
    if is_next_answer(parts, at, answer)
        and not parts[at].is_signature
        and not parts[at].is_bulk
        and (every between in at + 1..answer { parts[between].is_signature }) {
      result[at]
    }
  }

  // A quotation with nothing written under it isn't kept.
  claim every at in 0..parts.size {
    if result[at] {
      any answer in 0..parts.size { is_next_answer(parts, at, answer) }
    }
  }

  // A reply that's all written under a letter is like one that's all written above it.
  keeps_bulk = is_interleaved(parts)
  last_quoted = parts.find_last_where(part => not part.is_answer) else 0
  var kept = List.filled(parts.size, false), next_answer: Size? = none
  for at, part in reverse parts {
    invariant if next_answer is some(answer) {
      at <= answer < parts.size
        and parts[answer].is_answer
        and every between in at..answer { not parts[between].is_answer }
    } else {
      every later in at..parts.size { not parts[later].is_answer }
    }

    if part.is_answer {
      next_answer = at
    } else if next_answer is some(answer) {
      is_inline = answer < last_quoted
      kept[at] = if part.is_signature {
        is_inline and is_signature_just_above(parts, at, answer)
      } else {
        is_addressed(part, parts, answer, is_inline) and (keeps_bulk or not part.is_bulk)
      }
    }
  }

  kept
}

fn is_interleaved(parts: [Part]) -> Bool {
  claim every above in 0..parts.size, answer in 0..parts.size, below in 0..parts.size {
    if above < answer < below
        and not parts[above].is_answer
        and parts[answer].is_answer
        and not parts[below].is_answer {
      result
    }
  }

  first = parts.find_where(part => not part.is_answer) else return false
  last = parts.find_last_where(part => not part.is_answer) else return false
  parts[first..last].any(part => part.is_answer)
}
