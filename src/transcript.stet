// Works out who is speaking in each paragraph of each message.
import ./introductions { Introduction, Label }
import ./layouts { Introduced, Layout, OpenVoice }
import ./lines { Line, is_divider, words_of }

// A message's own writer, or one letter that's quoted in it. Voices are numbered as they begin, so
// the ones that are quoted inside a voice come straight after it.
pub data Voice {
  message: Size,
  parent: Size? = none,  // the voice that quotes this one
  level: Size = 0,       // how many quotations deep it is
  label: Label = Label {},
}

// Only a message's own writer is at level 0, and a quoted voice is one level below an earlier one.
pub spec fn is_nested(voices: [Voice]) -> Bool {
  every at, voice in voices {
    if voice.parent is some(parent) {
      parent < at
        and voice.level == voices[parent].level + 1
        and voice.message == voices[parent].message
    } else {
      voice.level == 0
    }
  }
}

// Says whether a voice is `outer`, or is quoted at any depth inside it.
pub spec fn is_within(voices: [Voice], voice: Int, outer: Int) -> Bool {
  decreases max(voice, 0)
  claim if result and is_nested(voices) and voice != outer {
    0 <= outer < voice < voices.size and voices[voice].level > voices[outer].level
  }

  voice == outer
    or (voices.get(voice)?.parent is some(parent)
      and parent < voice
      and is_within(voices, parent, outer))
}

pub type Role = writing | introduction | signature

// A paragraph, or the introduction to its voice.
pub type Passage {
  pub readonly voice: Size,
  pub readonly role: Role,
  pub readonly text: Text,
  pub readonly words: Text,
}
  // The words that are compared are those of the text that's printed.
  claim @words == words_of(@text)

pub fn Passage.new(voice: Size, role: Role, take text: Text) -> Passage {
  Passage { voice, role, words: words_of(text), text }
}

// Each line that isn't blank is in one passage, and the passages are in the order of the lines.
pub type Transcript { pub readonly voices: List<Voice>, pub passages: List<Passage> }
  claim is_nested(@voices)

pub fn Transcript.new() -> Transcript { Transcript { voices: [], passages: [] } }

pub fn Transcript.add_message(edit self, message: Size, lines: [Line]) {
  var open: List<OpenVoice> = [OpenVoice { voice: @voices.size, depth: 0 }]
  @voices.push(Voice { message })

  var at: Size = 0, depth_above: Size = 0
  while at < lines.size {
    if lines[at].is_blank() {
      at += 1
      continue
    }

    depth = lines[at].depth
    begins_marks = depth > replace(edit depth_above, depth)
    speaker = @speaker_at(edit open, depth)
    if layouts.at_start(lines[at..], open, speaker, begins_marks) is some((introduction, layout)) {
      @introduce(edit open, speaker, introduction, layout, lines[at..])
      at += introduction.line_count
    } else {
      paragraph = paragraph_at(lines[at..])
      @passages.push(Passage(open[speaker].voice, :writing, joined(paragraph)))
      is_greeted = open[speaker].written is :nothing and layouts.is_greeting(paragraph)
      for edit each in open[..speaker + 1] { each.written = :more }
      if is_greeted { open[speaker].written = :greeting }
      at += paragraph.size
    }
  }
}

// Returns the position in `open` of the voice whose lines have this depth.
fn Transcript.speaker_at(edit self, edit open: List<OpenVoice>, depth: Size) -> Size {
  while open[open.size - 1].depth < depth { @open_voice(edit open, open[open.size - 1].depth + 1) }
  open.partition_point(each => each.depth <= depth) - 1
}

fn Transcript.open_voice(edit self, edit open: List<OpenVoice>, depth: Size) {
  parent = open[open.size - 1].voice
  open.push(OpenVoice { voice: @voices.size, depth })
  @voices.push(Voice { message: @voices[parent].message, parent, level: @voices[parent].level + 1 })
}

// Closes any quotation that the voice at `quoter` had open, and opens another.
fn Transcript.begin_quotation(edit self, edit open: List<OpenVoice>, quoter: Size, depth: Size) {
  open.truncate(quoter + 1)
  @open_voice(edit open, depth)
}

// Makes the voice that's introduced the last open one, and gives it the introduction.
fn Transcript.introduce(
  edit self,
  edit open: List<OpenVoice>,
  speaker: Size,
  introduction: Introduction,
  layout: Layout,
  lines: [Line],
) {
  depth = lines[0].depth
  match layout {
    :above_marks | :above_reply => @begin_quotation(edit open, speaker, depth + 1)
    :above_unmarked => @begin_quotation(edit open, speaker, depth)
    :iphone_again => {
      quoter = @speaker_at(edit open, depth - 1)
      @begin_quotation(edit open, quoter, depth)
    }

    // In the rest, the marks or an earlier introduction have already opened the voice.
    :between_banner_and_marks => open[speaker].depth = depth + 1
    :under_banner | :inside_marks | :iphone => {}
  }

  edit quoted = open[open.size - 1]

  // Headers replace an attribution's label, but don't vouch for the words in it.
  var label = introduction.label
  if quoted.has_had(:attribution) and not @voices[quoted.voice].label.is_writer_set_off {
    label.is_writer_set_off = false
  }

  quoted.introductions.push(Introduced { form: introduction.form, layout })
  @voices[quoted.voice].label = label
  @passages.push(Passage(quoted.voice, :introduction, joined(lines[..introduction.line_count])))
}

// A divider begins a paragraph, and stays with what's under it even across blank lines.
fn paragraph_at(lines: [Line]) -> [Line] {
  var has_words = not is_divider(lines[0].text)
  for at in 1..lines.size {
    line = lines[at]
    if line.is_blank() and not has_words { continue }
    is_break = line.is_blank() or line.depth != lines[0].depth or is_divider(line.text)
    if is_break or layouts.introduction_at(lines[at..], is_under_banner: false) is not none {
      return lines[..at]
    }

    has_words = true
  }

  lines
}

fn joined(lines: [Line]) -> Text {
  lines.filter_map(line => if line.is_blank() { none } else { line.text[..] }).join("\n")
}
