// Turns the whole archive into one transcript. Earlier letters show how to mend a later one's
// rewrapped quotations, and it takes all of them to show which endings are signatures.
import ./archive { Filed }
import ./brackets
import ./rewrapping { EarlierWriting }
import ./signatures
import ./transcript { Transcript, Voice }

pub spec fn has_every_writer(voices: [Voice], message_count: Int) -> Bool {
  every message in 0..message_count {
    any voice in voices { voice.level == 0 and voice.message == message }
  }
}

pub fn transcribe(archive: [Filed]) -> Transcript {
  claim has_every_writer(result.voices, archive.size)

  var transcript = Transcript(), earlier = EarlierWriting()
  for at, filed in archive {
    writer = transcript.voices.size
    first = transcript.passages.size
    transcript.add_message(at, earlier.mend(brackets.marked_lines(filed.message.body)))
    earlier.add(transcript.passages[first..].filter_map(passage => {
      is_new = passage.voice == writer
        or (passage.role is :introduction and transcript.voices[passage.voice].parent == writer)
      if is_new { passage.words[..] } else { none }
    }))
  }

  transcript.passages = signatures.mark(transcript.voices, take transcript.passages)
  transcript
}
