// Reads the << and >> that AOL puts around a quotation:
//
//     In a message dated 3/3/2004 10:00:00 AM, mom@example.org writes:
//     << Shall we come Saturday or Sunday? >>
//     Saturday, please.
import ./introductions
import ./lines { Line, line_of, lines_of }
import ./rewrapping { could_overflow }

const opening_bracket = "<< "
const closing_bracket = " >>"

// A bracket that has no partner yet. `depth` counts the > marks before it.
type Opening { line: Size, depth: Size }

// Returns a message's lines, with > marks in place of each pair of brackets that's a quotation.
pub fn marked_lines(body: Str) -> List<Line> {
  lines = lines_of(body)
  if not body.contains(opening_bracket) { return lines }

  may_open = under_introduction(lines)
  var texts = body.lines().map(text => copy text), open = List<Opening>()
  for at in 0..lines.size {
    if may_open[at] {
      for depth in opening_depths(texts[at]) { open.push(Opening { line: at, depth }) }
    }

    while unclosed(texts[at]) is some(rest) {
      last = line_of(rest)
      partner = open.find_last_where(opening => opening.reaches(lines, at, last)) else break
      texts[at] = rest
      open[partner].mark(lines, edit texts[..at + 1])
      open.truncate(partner)
    }
  }

  texts.map(text => line_of(text))
}

// Says, for each line, whether AOL's introduction is above it, in its own letter or in one that
// quotes that letter.
fn under_introduction(lines: [Line]) -> List<Bool> {
  var is_under = List<Bool>(), letter_depth: Size? = none
  while lines.get(is_under.size) is some(line) {
    // Rewrapping may have taken the marks from an introduction's later lines.
    window = lines[is_under.size..].first_items(3).map(each => Line { ..each, depth: line.depth })
    is_inside = letter_depth is some(depth) and depth <= line.depth
    introduction = introductions.at_start(window, is_under_banner: false)
    if introduction is not none and not is_inside {
      is_from_aol = line.text.trim_start().starts_with(introductions.aol_start)
      letter_depth = if is_from_aol { line.depth } else { none }
    }

    is_under.grow_by(introduction?.line_count else 1, is_inside)
  }

  is_under
}

// Lists the number of > marks before each of the brackets that a line begins with.
fn opening_depths(text: Str) -> List<Size> {
  var depths = List<Size>(), rest = text
  while rest.cut_text(opening_bracket) is (marks, some(after)) {
    start = line_of("{marks}<")
    if start.text != "<" { break }
    depths.push((depths.last() else 0) + start.depth)
    rest = after
  }

  depths
}

fn unclosed(text: Str) -> Text? { text.trim_end().strip_suffix(closing_bracket) }

// Says whether the quotation could end with `last`, which is line `at` without its bracket. A line
// with fewer marks is someone else's, unless it lost them in rewrapping.
fn Opening.reaches(self, lines: [Line], at: Size, last: Line) -> Bool {
  at == @line
    or last.depth >= @depth
    or (lines[at - 1].depth >= @depth and could_overflow(lines[at - 1], last))
}

// Marks the quotation, which ends where `texts` does. Answers that interrupt it get no mark.
fn Opening.mark(self, lines: [Line], edit texts: [Text]) {
  (marks, some(rest)) = texts[@line].cut_text(opening_bracket) else panic("the line has a bracket")
  texts[@line] = "{marks}> {rest}"
  for at in @line + 1..texts.size {
    if lines[at].depth >= @depth { texts[at].insert(0, "> ") }
  }
}
