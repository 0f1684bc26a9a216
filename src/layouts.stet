// Tells how an introduction is laid out, which decides whose the lines under it are.
import ./introductions { Form, Introduction }
import ./lines { Line, compared_word_count, words_of }

// In each example, Ann's message quotes Mom's "It snowed."
pub type Layout =
  // Most replies. Unmarked lines below are Ann's again.
  //     On 3 March 2004, Mom wrote:
  //     > It snowed.
  | above_marks

  // Outlook's replies. The quotation runs to the end, since no marks show where it stops.
  //     From: Mom
  //     Sent: 3 March 2004
  //     Subject: Snow
  //     It snowed.
  | above_unmarked

  // A reply that was begun where the cursor stood, under the attribution. That line is Ann's.
  //     On 3 March 2004 at 9:05, Mom wrote:
  //     Stay indoors.
  //     > It snowed.
  | above_reply

  // Headers that finish what a banner or an attribution began, and leave the marks as they were.
  // Deeper marks under a forward's headers, or under marked ones, are something that Mom quoted.
  //     --- Forwarded message ---
  //     From: Mom
  //     > How is the weather?
  //     It snowed.
  | under_banner

  // Under a reply's unmarked banner and headers, marked lines are the quotation itself.
  //     -----Original Message-----
  //     From: Mom
  //     > It snowed.
  | between_banner_and_marks

  // A banner or headers that were marked along with the letter that they introduce.
  //     > -----Original Message-----
  //     > It snowed.
  | inside_marks

  // An iPhone marks its attribution too. Any other that has marks is part of the quoted letter.
  //     > On 3 March 2004 at 9:05, Mom wrote:
  //     > It snowed.
  | iphone

  // Marks that begin again are normally more of the same letter, but an iPhone's may be another.
  //     > On 2 March 2004 at 8:00, Bob wrote:
  //     > It rained.
  //     Not here.
  //     > On 3 March 2004 at 9:05, Mom wrote:
  //     > It snowed.
  | iphone_again

// A voice that may speak again. An inline answer doesn't close the quotation that it interrupts.
pub data OpenVoice {
  voice: Size,
  depth: Size,  // the number of > marks on its lines
  introductions: List<Introduced> = [],
  written: Written = :nothing,
}

pub data Introduced { form: Form, layout: Layout }

// What a voice has had so far, counting all that it quotes.
pub type Written = nothing | greeting | more

pub fn OpenVoice.has_had(self, form: Form) -> Bool { @introductions.any(each => each.form == form) }

fn OpenVoice.awaits_headers(self) -> Bool {
  @written is :nothing and @introductions.last()?.form is some(:reply_banner | :forward_banner)
}

// Returns any introduction that the lines begin with. `speaker` is the position in `open` of the
// voice that has their marks, and `begins_marks` says that the line above had fewer.
pub fn at_start(
  lines: [Line],
  open: [OpenVoice],
  speaker: Size,
  begins_marks: Bool,
) -> (Introduction, Layout)? {
  if begins_marks
      and iphone_layout(open, lines[0].depth) is some(layout)
      and iphone_attribution(lines) is some(attribution) {
    return (attribution, layout)
  }

  introduction = try introduction_at(lines, is_under_banner: open[speaker].awaits_headers())
  layout = continuing_layout(lines, open, speaker, introduction)
    else beginning_layout(lines, open, speaker, introduction)
  (introduction, layout)
}

// Returns none unless the introduction is the speaker's own, and not that of a letter that it
// quotes.
fn continuing_layout(
  lines: [Line],
  open: [OpenVoice],
  speaker: Size,
  introduction: Introduction,
) -> Layout? {
  quoted = open[speaker]
  if speaker == 0 or speaker != open.size - 1 or not quoted.has_room_for(introduction.form) {
    return none
  }

  if quoted.depth > open[speaker - 1].depth {
    if quoted.awaits_headers() { return :under_banner }

    // Above deeper marks, it's part of the quoted letter, which may go on under them.
    return if introduces_deeper_marks(lines, introduction) { none } else { :inside_marks }
  }

  if has_marks_just_below(lines, introduction) and not quoted.has_had(:forward_banner) {
    :between_banner_and_marks
  } else {
    :under_banner
  }
}

// Above its writing, a quotation may have one attribution or banner, and then one set of headers.
fn OpenVoice.has_room_for(self, form: Form) -> Bool {
  if @written is not :nothing { return false }
  match form {
    :attribution => false
    :reply_banner | :forward_banner => @introductions.is_empty()
    :headers => not @has_had(:headers)
  }
}

// Looks past the headers that go with a reply's banner.
fn introduces_deeper_marks(lines: [Line], introduction: Introduction) -> Bool {
  rest = lines[introduction.line_count..]
  next = rest.find_where(line => not line.is_blank()) else return false
  if rest[next].depth != lines[0].depth { return rest[next].depth > lines[0].depth }
  introduction.form is :reply_banner
    and introductions.at_start(rest[next..], is_under_banner: true) is some(headers)
    and headers.form is :headers
    and introduces_deeper_marks(rest[next..], headers)
}

// This is for an introduction that begins a quotation in the speaker's letter.
fn beginning_layout(
  lines: [Line],
  open: [OpenVoice],
  speaker: Size,
  introduction: Introduction,
) -> Layout {
  if has_marks_just_below(lines, introduction) {
    :above_marks
  } else if introduction.form is :attribution
      and is_letter_opening(open, speaker)
      and has_marks_ahead(lines[introduction.line_count..], lines[0].depth) {
    :above_reply
  } else {
    :above_unmarked
  }
}

// Says whether a letter has had only a greeting, or nothing. In a quotation with no introduction,
// it takes the greeting to show that this is a letter's start.
fn is_letter_opening(open: [OpenVoice], speaker: Size) -> Bool {
  speaker == open.size - 1 and match open[speaker].written {
    :nothing => speaker == 0 or not open[speaker].introductions.is_empty()
    :greeting => true
    :more => false
  }
}

const most_greeting_words = 5

pub fn is_greeting(paragraph: [Line]) -> Bool {
  [line] = paragraph else return false
  words = words_of(line.text)
  words.ends_with(",") and compared_word_count(words) <= most_greeting_words
}

// Says whether lines with more than `depth` marks come before any other introduction.
fn has_marks_ahead(lines: [Line], depth: Size) -> Bool {
  for at, line in lines {
    if line.is_blank() { continue }
    if line.depth != depth { return line.depth > depth }
    if introduction_at(lines[at..], is_under_banner: false) is not none { return false }
  }

  false
}

// Returns the layout that an iPhone's attribution would have where marks of this depth begin, or
// none if they go on with a quotation that was introduced in some other way.
fn iphone_layout(open: [OpenVoice], depth: Size) -> Layout? {
  at = try open.find_where(each => each.depth == depth)
  match (open[at].introductions.first()?.layout, open[at].written) {
    (none, :nothing) if at == open.size - 1 => :iphone
    (some(:iphone | :iphone_again), :more) => :iphone_again
    else => none
  }
}

// Returns the attribution that the lines begin with, if it introduces lines that have its own
// marks. Above deeper ones it's the quoted letter's, unless they begin with another such.
fn iphone_attribution(lines: [Line]) -> Introduction? {
  introduction = try introductions.at_start(lines, is_under_banner: false)
  depth = lines[0].depth
  rest = lines[introduction.line_count..]
  if introduction.form is not :attribution
      or not is_surely_automatic(introduction)
      or not has_marks_ahead(rest, depth - 1) {
    return none
  }

  marked = rest[try rest.find_where(line => not line.is_blank() and line.depth >= depth)..]
  is_its_own = marked[0].depth == depth
    or (marked[0].depth == depth + 1 and iphone_attribution(marked) is not none)
  if is_its_own { introduction } else { none }
}

// Returns the introduction that the lines begin with, if there's a quotation under it.
pub fn introduction_at(lines: [Line], is_under_banner: Bool) -> Introduction? {
  introduction = try introductions.at_start(lines, is_under_banner)
  if introduction.form is :headers { return introduction }

  below = try depth_below(lines, introduction)
  if below > lines[0].depth or (below == lines[0].depth and is_surely_automatic(introduction)) {
    introduction
  } else {
    none
  }
}

// Above lines with no more marks, "Grandpa wrote:" may be the writer's own, but not with a time of
// day.
fn is_surely_automatic(introduction: Introduction) -> Bool {
  label = introduction.label
  introduction.form is not :attribution
    or label.date.has_time()
    or (label.writer.has('@') and not label.date.is_empty())
}

fn has_marks_just_below(lines: [Line], introduction: Introduction) -> Bool {
  depth_below(lines, introduction) is some(below) and below > lines[0].depth
}

fn depth_below(lines: [Line], introduction: Introduction) -> Size? {
  lines[introduction.line_count..].first_where(line => not line.is_blank())?.depth
}
