// These check the rules in NOTES.md on the finished manuscript, for generated correspondences.
// They compare words in their own plain way, and call none of the code that matches them.
import ./mailboxes { Message }
import ./samples {
  mail, manuscript_of, of_family, plain_words, printed, question, short_answer, story,
}

type Writer = ann | bob | mom
type Style = fresh | above | outlook | inline | under_attribution
type Width = Int where 30 <= it <= 76
data Turn { writer: Writer, style: Style, replies_to: u8, width: Width, is_lost: Bool }
type Turns = List<Turn> where it.size <= 10

// Quotes a body and wraps it afresh, as some mail programs do.
fn rewrapped(body: Str, width: Int) -> Text {
  var lines = List<Text>()
  for line in body.lines() {
    text = line.trim_start_chars(ascii_set("> "))
    marks = "> {line[..line.size - text.size]}"
    var row = ""
    for word in text.words() {
      if row.size + word.size > width and not text.has(':') {
        lines.push(marks + row)
        row = ""
      }

      row.add("{word} ")
    }

    lines.push(marks + row)
  }

  lines.join("\n")
}

fn target_of(turns: [Turn], at: Size) -> Size? {
  if at == 0 or turns[at].style is :fresh { none } else { Int(turns[at].replies_to) % at }
}

// `on_iphone` lists the turns whose attribution is inside the marks.
fn correspondence(turns: [Turn], on_iphone: [Size] = [], has_times: Bool = false) -> List<Message> {
  var messages = List<Message>()
  for at, turn in turns {
    var body = "{question(at)}\n\n{story(at)}\n\n-- \nThe Hales, Springfield"
    if target_of(turns, at) is some(target) {
      earlier = messages[target]
      time = if has_times or turn.style is :under_attribution { " at 9:05" } else { "" }
      label = "On {target + 1} March 2004{time}, {earlier.sender} wrote:"
      attribution = if on_iphone.has(at) { "> {label}\n>" } else { label }
      headers = "From: {earlier.sender}\nSent: {target + 1} March 2004\nSubject: News"
      body = match turn.style {
        :outlook => "{body}\n\n-----Original Message-----\n{headers}\n\n{earlier.body}"
        :inline => [
          attribution,
          rewrapped(question(target), turn.width),
          short_answer(at),
          rewrapped(story(target), turn.width),
          "",
          body,
        ].join("\n")
        :under_attribution => "{attribution}\n{body}\n\n{rewrapped(earlier.body, turn.width)}"
        else => "{body}\n\n{attribution}\n{rewrapped(earlier.body, turn.width)}"
      }
    }

    messages.push(mail(turn.writer.name, at + 1, body))
  }

  messages
}

fn kept_of(messages: [Message], turns: [Turn]) -> List<Message> {
  var kept = List<Message>()
  for at, turn in turns {
    if not turn.is_lost { kept.push(messages[at]) }
  }

  kept
}

// Says whether a message's writing is in the mailbox, in itself or in a reply.
fn survives(messages: [Message], turns: [Turn], at: Size) -> Bool {
  any other in 0..turns.size {
    not turns[other].is_lost and plain_words(messages[other].body).contains(" crow{at} ")
  }
}

test "a correspondence comes out as each surviving letter, once and in order" (turns: Turns) {
  messages = correspondence(turns)
  kept = kept_of(messages, turns)
  var surviving = List<Size>()
  for at in 0..turns.size {
    if survives(messages, turns, at) { surviving.push(at) }
  }

  letters = printed(kept)
  expect letters.size == surviving.size
  for index, at in surviving {
    letter = letters[index]
    expect letter.title.contains("RESCUED") == turns[at].is_lost
    expect letter.title.ends_with(", {at + 1} March 2004")
    expect letter.heading.contains("From: {turns[at].writer.name} ")

    // A lost letter's answer survives only if a reply quoted it.
    var expected = "{question(at)} {story(at)}"
    if turns[at].style is :inline
        and target_of(turns, at) is some(target)
        and kept.any(message => message.body.contains("owl{at}.")) {
      attribution = "On {target + 1} March 2004, {messages[target].sender} wrote:"
      expected = "{attribution} {question(target)} {short_answer(at)} {story(target)} {expected}"
    }

    expect plain_words(letter.body.replace("--\nThe Hales, Springfield", ""))
      == plain_words(expected)
  }
}

test "a chosen reply comes with the letters that led up to it, and no others" (
  turns: Turns,
  writer: Writer,
) {
  var is_printed = turns.map(turn => turn.writer == writer), expected = List<(Int, Bool)>()
  for at, turn in reverse turns {
    if not is_printed[at] { continue }
    expected.insert(0, (at, turn.writer != writer))
    if target_of(turns, at) is some(target) { is_printed[target] = true }
  }

  letters = printed(correspondence(turns), of_family("{writer.name}@example.org"))
  expect letters.size == expected.size
  for index, (at, is_background) in expected {
    expect letters[index].title.ends_with(", {at + 1} March 2004")
    expect letters[index].title.contains("BACKGROUND") == is_background
  }
}

test "a lost letter with no date comes before every reply to it" (
  turns: Turns,
  is_undated: [Bool; 10],
) {
  messages = correspondence(turns)
  var kept = List<Message>()
  for at, message in messages {
    var body = message.body
    for quoted_at in 0..turns.size {
      if is_undated[quoted_at] {
        body = body.replace(" {quoted_at + 1} March 2004", " 3/4/04")
      }
    }

    if not turns[at].is_lost { kept.push(Message { ..message, body }) }
  }

  letters = printed(kept)
  numbers = List.filled_by(turns.size, at => {
    letters.find_where(letter => letter.body.lines()
      .any(line => { line.contains(" crow{at} ") and not line.starts_with(">") }))
  })

  for at in 0..turns.size {
    target = target_of(turns, at) else continue
    if turns[target].is_lost
        and is_undated[target]
        and numbers[at] is some(reply)
        and numbers[target] is some(letter)
        and letters[reply].note.contains("It quotes") {
      expect letter < reply
    }
  }
}

test "a correspondence reads the same whichever attributions are inside the marks" (
  turns: Turns,
  is_inside: [Bool; 10],
) {
  // NOTES.md gives the marks right under Outlook's headers to the letter that those introduce.
  on_iphone = List.filled_by(turns.size, at => Size(at)).filter(at => {
    is_inside[at]
      and (turns[at].style is :above or not any reply in 0..turns.size {
        turns[reply].style is :outlook and target_of(turns, reply) == at
      })
  })

  expect manuscript_of(kept_of(correspondence(turns, on_iphone, has_times: true), turns))
    == manuscript_of(kept_of(correspondence(turns, has_times: true), turns))
}
