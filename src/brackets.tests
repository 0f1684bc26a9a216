import ./samples { bodies, farm_letter, mail, manuscript_of, piano, printed, quoted, sold }

const aol =
  "In a message dated 3/3/2004 10:00:00 AM Eastern Standard Time,\nmom@example.org writes:"

type Piece =
  | remark  // a line that nobody else writes
  | question
  | blank
  | hugs
  | introduction
  | marked(List<Piece>)
  | bracketed(List<Piece>)

// With `has_brackets` false, every quotation has > marks.
fn written(pieces: [Piece], has_brackets: Bool, path: Str = "") -> Text {
  var parts = List<Text>()
  for at, piece in pieces {
    parts.push(match piece {
      :remark => "Remark {path}{at} is new."
      :question => piano
      :blank => ""
      :hugs => "<<hugs>>"
      :introduction => aol
      :bracketed(inner) if has_brackets => "<< {written(inner, has_brackets, "{path}{at}-")} >>"
      :bracketed(inner) | :marked(inner) =>
        "> " + written(inner, has_brackets, "{path}{at}-").replace("\n", "\n> ")
    })
  }

  parts.join("\n")
}

test "quotations in brackets read as they do with marks, however they're nested" (
  pieces: List<Piece>,
  is_lost: Bool,
) {
  manuscripts = [true, false].map(has_brackets => {
    reply = "{aol}\n\n{written(pieces, has_brackets)}"
    relayed = mail("Bob", 5, "Well!\n\nAnn wrote:\n{quoted(reply)}")
    manuscript_of(if is_lost { [relayed] } else { [farm_letter(), mail("Ann", 4, reply), relayed] })
  })

  expect manuscripts[0] == manuscripts[1]
}

test "what's written after a quotation is in its sender's letter, and no other" (
  pieces: List<Piece>,
  has_brackets: Bool,
) {
  quotation = written([:bracketed([Piece.question] + pieces)], has_brackets)
  for letter in printed([farm_letter(), mail("Ann", 4, "{aol}\n\n{quotation}\n\nYes please.")]) {
    expect letter.body.lines().has("Yes please.") == letter.heading.contains("From: Ann")
  }
}

test "any other brackets are left as they are" {
  body = each(
    "{aol}\n<<hugs>>",
    "{aol}\n<< a>>\n<<b",
    "{aol}\na >>\n<< b",
    "{aol}\nSo << a >>",
    "<< a >>\n{aol}",
    "On 3 March 2004 at 9:05, Mom wrote:\n<< a >>",
    "In a message dated long ago, your father writes:\n<< a >>",
    "{quoted(aol)}\n> a\n\n<< grin >>",
    "{quoted(aol)}\n> a\n\nJoe wrote:\n> << grin >>",
    "{quoted(aol)}\n> << a\nLook >>",
  )

  expect marked_lines(body) == lines_of(body)
}

test "each bracket goes with its nearest partner, and an answer between them isn't enclosed" {
  (bracketed, marked) = each(
    ("<< a\n<< b >>\nc", "<< a\n> b\nc"),
    ("<< a >>\nb >>", "> a\nb >>"),
    ("<< << a >>", "> << a"),
    ("<< \na\n >>\nb", "> \n> a\n>\nb"),
    ("<< a >> \nb", "> a\nb"),
    ("> << a\nYes.\n> b >>\n> c", "> > a\nYes.\n> > b\n> c"),
  )

  expect marked_lines("{aol}\n{bracketed}") == lines_of("{aol}\n{marked}")
}

test "a pair is still read when the next reply rewraps it" {
  reply = "{aol}\n\n<< {piano} >>\n\nYes please."
  rewrapped = quoted(reply).replace(" left.", "\nleft.").replace("> mom@", "mom@")
  expect bodies([farm_letter(), mail("Ann", 4, reply), mail("Bob", 5, "Yes.\n\n{rewrapped}")])
    == [samples.farm, "{aol}\n\n> {piano}\n\nYes please.", "Yes."]
}
