// Works out who is speaking in each paragraph of each message.
import ./introductions { Form, Introduction, Label }
import ./lines { Line, is_divider, compared_word_count, words_of }

// A message's own writer, or one letter that's quoted in it. Voices are numbered as they begin, so
// the ones that are quoted inside a voice come straight after it.
pub data Voice {
  message: Size,
  parent: Size? = none,  // the voice that quotes this one
  level: Size = 0,       // how many quotations deep it is
  label: Label = Label {},
}

// Only a message's own writer is at level 0, and a quoted voice is one level below an earlier one.
pub spec fn is_nested(voices: [Voice]) -> Bool {
  every at, voice in voices {
    if voice.parent is some(parent) {
      parent < at
        and voice.level == voices[parent].level + 1
        and voice.message == voices[parent].message
    } else {
      voice.level == 0
    }
  }
}

// Says whether a voice is `outer`, or is quoted at any depth inside it.
pub spec fn is_within(voices: [Voice], voice: Int, outer: Int) -> Bool {
  decreases max(voice, 0)
  claim if result and is_nested(voices) and voice != outer {
    0 <= outer < voice < voices.size and voices[voice].level > voices[outer].level
  }

  voice == outer
    or (voices.get(voice)?.parent is some(parent)
      and parent < voice
      and is_within(voices, parent, outer))
}

pub type Role = writing | introduction | signature

// A paragraph, or the introduction to its voice.
pub type Passage {
  pub readonly voice: Size,
  pub readonly role: Role,
  pub readonly text: Text,
  pub readonly words: Text,
}
  // The words that are compared are those of the text that's printed.
  claim @words == words_of(@text)

pub fn Passage.new(voice: Size, role: Role, take text: Text) -> Passage {
  Passage { voice, role, words: words_of(text), text }
}

// Each line that isn't blank is in one passage, and the passages are in the order of the lines.
pub type Transcript { pub readonly voices: List<Voice>, pub passages: List<Passage> }
  claim is_nested(@voices)

pub fn Transcript.new() -> Transcript { Transcript { voices: [], passages: [] } }

pub fn Transcript.add_message(edit self, message: Size, lines: [Line]) {
  var open: List<OpenVoice> = [OpenVoice { voice: @voices.size, depth: 0 }]
  @voices.push(Voice { message })

  var at: Size = 0, depth_above: Size = 0
  while at < lines.size {
    if lines[at].is_blank() {
      at += 1
      continue
    }

    depth = lines[at].depth
    begins_marks = depth > replace(edit depth_above, depth)
    if begins_marks
        and may_begin_a_quotation(open, depth)
        and attribution_inside_marks(lines[at..]) is some(attribution) {
      @introduce_from_inside(edit open, attribution, lines[at..])
      at += attribution.line_count
      continue
    }

    speaker = @speaker_at(edit open, depth)
    is_under_banner = open[speaker].awaits_headers()
    if introduction_at(lines[at..], is_under_banner) is some(introduction) {
      @introduce(edit open, speaker, introduction, lines[at..])
      at += introduction.line_count
    } else {
      paragraph = paragraph_at(lines[at..])
      @passages.push(Passage(open[speaker].voice, :writing, joined(paragraph)))
      is_greeted = open[speaker].written is :nothing and is_greeting(paragraph)
      for edit each in open[..speaker + 1] { each.written = :more }
      if is_greeted { open[speaker].written = :greeting }
      at += paragraph.size
    }
  }
}

// A voice that may speak again. An inline answer doesn't close the quotation that it interrupts.
type OpenVoice {
  voice: Size,
  depth: Size,             // the number of > marks on its lines
  forms: List<Form> = [],  // of the introductions that it has had
  written: Written = :nothing,
  is_introduced_inside: Bool = false,  // Its attribution has its own marks, as on an iPhone.
}

// What a voice has had so far, counting all that it quotes.
type Written = nothing | greeting | more

const most_greeting_words = 5

fn is_greeting(paragraph: [Line]) -> Bool {
  [line] = paragraph else return false
  words = words_of(line.text)
  words.ends_with(",") and compared_word_count(words) <= most_greeting_words
}

fn OpenVoice.awaits_headers(self) -> Bool {
  @written is :nothing and @forms.last() is some(:reply_banner | :forward_banner)
}

// Says whether an introduction is more of this quotation's own, and not the start of another.
fn OpenVoice.is_described_by(self, form: Form) -> Bool {
  if @written is not :nothing { return false }
  match form {
    :attribution => false
    :reply_banner | :forward_banner => @forms.is_empty()
    :headers => not @forms.has(:headers)
  }
}

fn is_last_marked(open: [OpenVoice]) -> Bool {
  open[open.size - 1].depth > open[open.size - 2].depth
}

// Returns the position in `open` of the voice whose lines have this depth.
fn Transcript.speaker_at(edit self, edit open: List<OpenVoice>, depth: Size) -> Size {
  while open[open.size - 1].depth < depth { @open_voice(edit open, open[open.size - 1].depth + 1) }
  open.partition_point(each => each.depth <= depth) - 1
}

fn Transcript.open_voice(edit self, edit open: List<OpenVoice>, depth: Size) {
  parent = open[open.size - 1].voice
  open.push(OpenVoice { voice: @voices.size, depth })
  @voices.push(Voice { message: @voices[parent].message, parent, level: @voices[parent].level + 1 })
}

fn Transcript.introduce(
  edit self,
  edit open: List<OpenVoice>,
  speaker: Size,
  introduction: Introduction,
  lines: [Line],
) {
  depth = lines[0].depth
  is_same_voice = speaker > 0
    and speaker == open.size - 1
    and open[speaker].is_described_by(introduction.form)
    // Inside a marked quotation, an introduction to deeper marks is that letter's own, and the
    // letter may go on under them.
    and not (is_last_marked(open)
      and not open[speaker].awaits_headers()
      and introduces_deeper_marks(lines, introduction))

  // A reply may begin between its attribution and the marked lines, which are then the quotation.
  is_typed_under = introduction.form is :attribution
    and is_letter_opening(open, speaker)
    and has_marks_ahead(lines[introduction.line_count..], depth)
  if not is_same_voice {
    open.truncate(speaker + 1)
    @open_voice(edit open, depth)
  }

  // Marks below a forwarded letter's headers are that letter's own, as are any below marked
  // headers.
  is_marked = is_last_marked(open)
  edit quoted = open[open.size - 1]
  has_own_marks = is_marked or (introduction.form is :headers and quoted.forms.has(:forward_banner))
  is_above_marks = depth_below(lines, introduction) is some(below) and below > depth
  if (is_above_marks or is_typed_under) and not has_own_marks { quoted.depth = depth + 1 }
  @describe(edit quoted, introduction, lines)
}

fn Transcript.introduce_from_inside(
  edit self,
  edit open: List<OpenVoice>,
  attribution: Introduction,
  lines: [Line],
) {
  depth = lines[0].depth
  speaker = @speaker_at(edit open, depth - 1)
  open.truncate(speaker + 1)
  @open_voice(edit open, depth)

  edit quoted = open[open.size - 1]
  quoted.is_introduced_inside = true
  @describe(edit quoted, attribution, lines)
}

fn Transcript.describe(
  edit self,
  edit quoted: OpenVoice,
  introduction: Introduction,
  lines: [Line],
) {
  // Headers replace an attribution's label, but don't vouch for the words in it.
  var label = introduction.label
  if quoted.forms.has(:attribution) and not @voices[quoted.voice].label.is_writer_set_off {
    label.is_writer_set_off = false
  }

  quoted.forms.push(introduction.form)
  @voices[quoted.voice].label = label
  @passages.push(Passage(quoted.voice, :introduction, joined(lines[..introduction.line_count])))
}

// Marks that begin again are normally more of the same letter. But a mail program that put one
// attribution inside them will put the next one there too.
fn may_begin_a_quotation(open: [OpenVoice], depth: Size) -> Bool {
  marked = open.first_where(each => each.depth == depth) else return true
  marked.is_introduced_inside and marked.written is :more
}

// Returns the attribution that the lines begin with, if it introduces lines that have its own
// marks. Above deeper ones it's the quoted letter's, unless they begin with another such.
fn attribution_inside_marks(lines: [Line]) -> Introduction? {
  introduction = try introductions.at_start(lines, is_under_banner: false)
  depth = lines[0].depth
  rest = lines[introduction.line_count..]
  if introduction.form is not :attribution
      or not is_surely_automatic(introduction)
      or not has_marks_ahead(rest, depth - 1) {
    return none
  }

  marked = rest[try rest.find_where(line => not line.is_blank() and line.depth >= depth)..]
  is_its_own = marked[0].depth == depth
    or (marked[0].depth == depth + 1 and attribution_inside_marks(marked) is not none)
  if is_its_own { introduction } else { none }
}

// Says whether a letter has had only a greeting, or nothing. In a quotation with no introduction,
// it takes the greeting to show that this is a letter's start.
fn is_letter_opening(open: [OpenVoice], speaker: Size) -> Bool {
  speaker == open.size - 1 and match open[speaker].written {
    :nothing => speaker == 0 or not open[speaker].forms.is_empty()
    :greeting => true
    :more => false
  }
}

// Says whether lines with more than `depth` marks come before any other introduction.
fn has_marks_ahead(lines: [Line], depth: Size) -> Bool {
  for at, line in lines {
    if line.is_blank() { continue }
    if line.depth != depth { return line.depth > depth }
    if introduction_at(lines[at..], is_under_banner: false) is not none { return false }
  }

  false
}

// Returns the introduction that the lines begin with, if there's a quotation under it.
fn introduction_at(lines: [Line], is_under_banner: Bool) -> Introduction? {
  introduction = try introductions.at_start(lines, is_under_banner)
  if introduction.form is :headers { return introduction }

  below = try depth_below(lines, introduction)
  if below > lines[0].depth or (below == lines[0].depth and is_surely_automatic(introduction)) {
    introduction
  } else {
    none
  }
}

// Above lines with no more marks, "Grandpa wrote:" may be the writer's own, but not with a time of
// day.
fn is_surely_automatic(introduction: Introduction) -> Bool {
  label = introduction.label
  introduction.form is not :attribution
    or label.date.has_time()
    or (label.writer.has('@') and not label.date.is_empty())
}

// Looks past the headers that go with a reply's banner.
fn introduces_deeper_marks(lines: [Line], introduction: Introduction) -> Bool {
  rest = lines[introduction.line_count..]
  next = rest.find_where(line => not line.is_blank()) else return false
  if rest[next].depth != lines[0].depth { return rest[next].depth > lines[0].depth }
  introduction.form is :reply_banner
    and introductions.at_start(rest[next..], is_under_banner: true) is some(headers)
    and headers.form is :headers
    and introduces_deeper_marks(rest[next..], headers)
}

fn depth_below(lines: [Line], introduction: Introduction) -> Size? {
  lines[introduction.line_count..].first_where(line => not line.is_blank())?.depth
}

// A divider begins a paragraph, and stays with what's under it even across blank lines.
fn paragraph_at(lines: [Line]) -> [Line] {
  var has_words = not is_divider(lines[0].text)
  for at in 1..lines.size {
    line = lines[at]
    if line.is_blank() and not has_words { continue }
    is_break = line.is_blank() or line.depth != lines[0].depth or is_divider(line.text)
    if is_break or introduction_at(lines[at..], is_under_banner: false) is not none {
      return lines[..at]
    }

    has_words = true
  }

  lines
}

fn joined(lines: [Line]) -> Text {
  lines.filter_map(line => if line.is_blank() { none } else { line.text[..] }).join("\n")
}
