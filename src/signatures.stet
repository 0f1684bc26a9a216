// Finds the signatures that recur at the ends of letters, and gives each a passage of its own.
import unicode
import ./lines { is_divider, compared_word_count, words_of }
import ./phrases { distinctive_words, find_words }
import ./transcript { Passage, Voice }

// A signature is looked for in this many paragraphs at the end, and is at most this many lines of
// each.
const most_paragraphs = 6
const most_lines = 12

// A quoted ending is of the same letter as another unless this many bytes before them differ.
const context_bytes = 60

// No ending needs more letters than this to be a signature.
const most_letters_needed = 3

// The lines from `line` to the end of a passage, which are a signature if they end enough letters.
// They're in the paragraphs `start..end`, which one voice wrote in a row.
type Candidate {
  passage: Size,
  line: Size,
  start: Size,
  end: Size,
  words: Text,
  context: Text,
  letters_needed: Int,
  kind: Kind,
}

type Kind =
  | automatic  // It's under a divider, or is an advertisement.
  | unmarked   // It's an address block, or follows the sign-off.
  | alone      // With nothing before it, an address is the message, or the answer to a question.

pub fn mark(voices: [Voice], take passages: List<Passage>) -> List<Passage> {
  var candidates = List<Candidate>(), start: Size = 0
  for end in 1..=passages.size {
    if passages.get(end) is some(next)
        and next.voice == passages[start].voice
        and next.role == passages[start].role {
      continue
    }

    if passages[start].role is :writing { candidates.append(candidates_in(passages, start, end)) }
    start = end
  }

  // A quotation is compared with the messages, and with the fuller quotations.
  var letters = Map<Text, List<Size>>()
  by_fullness = List.filled_by(candidates.size, at => Size(at)).sorted_by(at => {
    candidate = candidates[at]
    (
      candidate.is_quoted(voices, passages),
      -passages[candidate.start..candidate.end].sum(each => each.words.size),
    )
  })

  for at in by_fullness {
    edit known = letters.get_or_insert(candidates[at].words, [])
    if candidates[at].kind is not :alone
        and known.size < most_letters_needed
        and not known.any(other => candidates[at].may_repeat(candidates[other], voices, passages)) {
      known.push(at)
    }
  }

  // A passage's longest candidate comes first. If that one stays, so does the rest of its block.
  var first_lines = Map<Size, Size>(), staying = Set<Size>()
  for candidate in candidates {
    if letters[candidate.words].size < candidate.letters_needed { continue }
    if candidate.kind is :alone {
      staying.add(candidate.passage)
    } else if candidate.kind is :automatic or not staying.has(candidate.passage) {
      _ = first_lines.get_or_insert(candidate.passage, candidate.line)
    }
  }

  var marked = List<Passage>()
  for at, passage in take passages {
    if first_lines.get(at) is some(line) {
      marked.append(split(passage, line))
    } else {
      marked.push(passage)
    }
  }

  marked
}

fn Candidate.is_quoted(self, voices: [Voice], passages: [Passage]) -> Bool {
  voices[passages[@passage].voice].level > 0
}

// An ending doesn't recur just by being sent again, or by being quoted in part or with changes. But
// two messages may close in the same words and differ further up.
fn Candidate.may_repeat(self, other: Candidate, voices: [Voice], passages: [Passage]) -> Bool {
  is_quoted = @is_quoted(voices, passages)
  ends_alike = @context == other.context
  if is_quoted and ends_alike { return true }
  if not is_quoted and not ends_alike { return false }

  letter = passages[other.start..other.end].map(each => each.words[..]).join("")
  passages[@start..@passage + 1].all(each => find_words(letter, each.words) is not none)
    or (is_quoted and passages[@start..@passage].any(each => {
      compared_word_count(each.words) >= distinctive_words
        and find_words(letter, each.words) is not none
    }))
}

fn split(passage: Passage, line: Size) -> List<Passage> {
  lines = passage.text.lines()
  signature = Passage(passage.voice, :signature, lines[line..].join("\n"))
  if line == 0 {
    [signature]
  } else {
    [Passage(passage.voice, :writing, lines[..line].join("\n")), signature]
  }
}

// `start..end` are paragraphs that one voice wrote in a row.
fn candidates_in(passages: [Passage], start: Size, end: Size) -> List<Candidate> {
  var candidates = List<Candidate>(), is_signed = false, is_delimited = false, context = ""
  for passage in max(start, end - most_paragraphs)..end {
    lines = passages[passage].text.lines()
    is_delimited = is_delimited or lines[0].trim() == "--"
    signed_at = if is_signed { 0 } else { after_sign_off(lines) }
    starts = if is_divider(lines[0]) or (is_delimited and not is_postscript(lines[0])) {
      if lines.size <= most_lines { [(0, 2)] } else { [] }
    } else {
      unmarked_starts(lines, signed_at)
    }

    // Whatever came before this paragraph wasn't the end, unless the letter was already signed.
    if not (is_signed or is_delimited) and starts.first()?.0 != 0 { candidates.clear() }
    is_signed = signed_at is not none

    for (line, letters_needed) in starts {
      before = context + words_of(lines[..line].join("\n"))

      // "Our new address is:" makes what follows part of the letter.
      if before.ends_with(":") { continue }

      is_automatic = is_delimited or is_divider(lines[line]) or is_advertisement(lines[line])
      if not is_automatic and signed_at is none and is_announced(context, lines[..line]) {
        continue
      }

      words = words_of(lines[line..].join("\n"))
      candidates.push(Candidate {
        passage,
        line,
        start,
        end,
        words,
        context: before.last_bytes(context_bytes),
        letters_needed,
        kind: if is_automatic {
          :automatic
        } else if before.is_empty() {
          :alone
        } else {
          :unmarked
        },
      })
    }

    context =
      (context + passages[passage].words.last_bytes(context_bytes)).last_bytes(context_bytes)
  }

  candidates
}

// Says whether `above` are the first lines of a block that follows a colon.
fn is_announced(context: Str, above: [Str]) -> Bool {
  (above.last_where(line => line.ends_with(":") or is_prose(line)) else context).ends_with(":")
}

// Lists the lines at which a signature with no divider could begin, and how many letters each has
// to end. `signed_at` is the first line after the writer's name.
fn unmarked_starts(lines: [Str], signed_at: Size?) -> List<(Size, Int)> {
  var starts = List<(Size, Int)>()
  for line in max(lines.size - most_lines, 0)..lines.size {
    rest = lines[line..]
    if is_advertisement(rest[0]) and rest[1..].all(text => not is_prose(text)) {
      starts.push((line, 2))
    } else if signed_at is some(first) {
      if line >= first and not lines[first..].any(text => is_postscript(text)) {
        starts.push((line, 3))
      }
    } else if is_address_block(rest)
        and (line == 0 or is_capitalized(rest[0]) or is_prose(lines[line - 1])) {
      starts.push((line, 3))
    }
  }

  starts
}

const closings = [
  "love", "yours", "hugs", "kisses", "xoxo", "regards", "sincerely", "cheers", "best", "wishes",
  "warmly", "fondly", "blessings",
]

// Finds "Love, Mom", on one line or two, and returns the number of the line after it.
fn after_sign_off(lines: [Str]) -> Size? {
  for at, line in reverse lines {
    words = bare_words(line)
    if words.size > 4 or is_sentence(line) or not words.any(word => closings.has(word)) { continue }
    last = words[words.size - 1]
    is_named = not (line.ends_with(",") or closings.has(last) or last == "you")
    if is_named { return at + 1 }
    if lines.get(at + 1) is some(name) and bare_words(name).size <= 4 { return at + 2 }
  }

  none
}

fn is_address_block(lines: [Str]) -> Bool {
  // A name of one word is how the writer signed.
  if bare_words(lines[0]).size <= 1 and not is_contact(lines[0]) { return false }
  (lines.size > 1 or is_contact(lines[0]))
    and lines.all(line => is_advertisement(line) or not is_prose(line))
}

const advertisements = [
  "sent from my ", "sent from yahoo", "sent from mail for", "sent via ", "get outlook for ",
]

fn is_advertisement(line: Str) -> Bool {
  start = line.trim().first_bytes(24).lower_ascii()
  advertisements.any(each => start.starts_with(each))
}

// An address on the internet, or a telephone number.
fn is_contact(line: Str) -> Bool {
  line.has('@')
    or line.contains("www.")
    or line.contains("://")
    or line.bytes.count(byte => byte.is_digit()) >= 7
}

const personal_words = ["i", "me", "my", "you", "your", "we", "us", "our", "is", "are"]

fn is_prose(line: Str) -> Bool {
  is_sentence(line)
    or line.ends_with(",")
    or is_postscript(line)
    or bare_words(line).any(word => personal_words.has(word))
}

// "12 Elm St." isn't one.
fn is_sentence(line: Str) -> Bool {
  last = line.cut_last(' ').1 else line
  line.ends_with("!") or line.ends_with("?") or (line.ends_with(".") and not is_capitalized(last))
}

fn is_postscript(line: Str) -> Bool {
  bare_words(line).first() is some("ps" | "p.s" | "pps" | "p.p.s")
}

fn is_capitalized(text: Str) -> Bool { text.first_chars(1).chars.any(c => unicode.is_upper(c)) }

const punctuation = ascii_set(",.;:!?-")

fn bare_words(line: Str) -> List<Text> {
  line.words().map(word => word.trim_chars(punctuation).lower_ascii())
}
