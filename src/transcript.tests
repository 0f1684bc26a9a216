import ./lines { lines_of }

fn transcribed(body: Str) -> Transcript {
  var transcript = Transcript()
  transcript.add_message(0, lines_of(body))
  transcript
}

// Shows each paragraph after its voice's number, level and writer.
fn speakers(body: Str) -> List<Text> {
  transcript = transcribed(body)
  transcript.passages.filter(passage => passage.role is :writing).map(passage => {
    voice = transcript.voices[passage.voice]
    "{passage.voice}/{voice.level} {voice.label.writer}: {passage.text}"
  })
}

test "a quotation carries on after an inline answer" {
  expect speakers("Mom wrote:\n> a\n> b\nyes\n>> old\n> c\n\nno\n\nBob wrote:\n> d")
    == ["1/1 Mom: a\nb", "0/0 : yes", "2/2 : old", "1/1 Mom: c", "0/0 : no", "3/1 Bob: d"]
}

test "headers begin a quotation that has no marks" {
  expect speakers("""
    a
    -----Original Message-----
    From: Mom

    b

    From: Bob
    Sent: 3 March 2004
    Subject: Hi
    c
    """)
    == ["0/0 : a", "1/1 Mom: b", "2/2 Bob: c"]
}

test "a banner and its headers may be inside or outside the marks" {
  expect speakers(
    each(
      "-----Original Message-----\nFrom: Mom\n\n> a\n\nb",
      "> -----Original Message-----\n> From: Mom\n>\n> a\n\nb",
      "Begin forwarded message:\n\n> From: Mom\n>\n> a\n\nb",
    )
  ) == ["1/1 Mom: a", "0/0 : b"]
}

test "a forwarded letter may begin with a quotation of its own" {
  expect speakers("--- Forwarded message ---\nFrom: Mom\n\n> a\n\nb") == ["2/2 : a", "1/1 Mom: b"]
}

test "a quoted letter may begin by introducing another, and go on under it" {
  introduction = each(
    "> -----Original Message-----\n> From: Bob",
    "> From: Bob\n> Sent: 3 March 2004\n> Subject: Hi",
    "> Begin forwarded message:\n>> From: Bob",
  )

  expect speakers("{introduction}\n>> a\n> b") == ["2/2 Bob: a", "1/1 : b"]
  expect speakers("Ann wrote:\n{introduction}\n>> a\n> b") == ["2/2 Bob: a", "1/1 Ann: b"]
}

test "a letter with marked headers may begin with a quotation of its own" {
  expect speakers("-----Original Message-----\n> From: Mom\n>> a\n> b") == ["2/2 : a", "1/1 Mom: b"]
}

test "above unmarked lines, only a mail program's attribution begins a quotation" {
  expect speakers("On 3/1/04 9:05 PM, Mom wrote:\n\na") == ["1/1 Mom: a"]
  expect speakers("Grandpa wrote:\n\na") == ["0/0 : Grandpa wrote:", "0/0 : a"]
}

const at_nine = "On 3 March 2004 at 9:05,"

test "each attribution that begins an iPhone's marks introduces a letter of its own" {
  expect speakers("> {at_nine} Mom wrote:\n> a\nyes\n> {at_nine} Bob wrote:\n> b")
    == ["1/1 Mom: a", "0/0 : yes", "2/1 Bob: b"]
}

test "any other attribution inside the marks is the quoted letter's own" {
  expect speakers("> {at_nine} Mom wrote:\n>> a\n> b") == ["2/2 Mom: a", "1/1 : b"]
  expect speakers("Ann wrote:\n> {at_nine} Mom wrote:\n> a") == ["2/2 Mom: a"]
  expect speakers("Ann wrote:\n> a\nyes\n> {at_nine} Mom wrote:\n> b")
    == ["1/1 Ann: a", "0/0 : yes", "2/2 Mom: b"]
  expect speakers("> {at_nine} Ann wrote:\n> a\n> {at_nine} Mom wrote:\n> b")
    == ["1/1 Ann: a", "2/2 Mom: b"]
}

table Piece   | text: Str {
  prose       | "Some words."
  divider     | "--"
  blank       | ""
  attribution | "On 3 March 2004 at 9:05, Mom wrote:"
  banner      | "-----Original Message-----"
  forward     | "Begin forwarded message:"
  from        | "From: Mom"
  sent        | "Sent: 3 March 2004"
  to          | "To: Ann"
  subject     | "Subject: Hi"
}

type Depth = Int where 0 <= it <= 3

test "every line is in one passage, in order" (pieces: List<(Depth, Piece)>) {
  transcript =
    transcribed(pieces.map(((depth, piece)) => ">".repeat(depth) + piece.text).join("\n"))
  expect transcript.passages.map(passage => passage.text).join("\n")
    == pieces.filter(each => each.1 is not :blank).map(each => each.1.text).join("\n")
}

test "a line is never given to a voice that has fewer marks" (pieces: List<(Depth, Piece)>) {
  transcript =
    transcribed(pieces.map(((depth, piece)) => ">".repeat(depth) + piece.text).join("\n"))
  depths = pieces.filter(each => each.1 is not :blank).map(each => each.0)
  var line = 0
  for passage in transcript.passages {
    expect transcript.voices[passage.voice].level >= depths[line]
    line += passage.text.lines().size
  }
}
