test line_of {
  "  a verse "      => Line { depth: 0, text: "  a verse" }
  "> > a"           => Line { depth: 2, text: "a" }
  " >>>a > b"       => Line { depth: 3, text: "a > b" }
  ">\u{a0}"         => Line { depth: 1, text: "" }
  "  >>> a <<<"     => Line { depth: 0, text: "  >>> a <<<" }
  ">>> a <<<\u{a0}" => Line { depth: 0, text: ">>> a <<<\u{a0}" }
  "> > > a <<<"     => Line { depth: 3, text: "a <<<" }
}

type Count = Int where 0 <= it <= 6
type SomeCount = Int where 1 <= it <= 6

test "arrows are writing just if three or more end the line, and as many stand before its words" (
  opening: SomeCount,
  closing: Count,
) {
  (marks, depth) = each(("", 0), ("> ", 1), ("> > ", 2), (">>> ", 3))
  gap = each("", " ")
  rest = "{gap}BRING A DISH{gap}{"<".repeat(closing)}".trim_end()

  line = line_of("{marks}{">".repeat(opening)}{rest}{each("", "  ")}")
  expect line
    == if 3 <= closing <= opening {
      Line { depth: depth + opening - closing, text: ">".repeat(closing) + rest }
    } else {
      Line { depth: depth + opening, text: rest.trim_start() }
    }
}

test words_of {
  "It’s  a\n“long”\u{a0}way" => " It's a \"long\" way"
  "to > the >> farm"         => " to the farm"
  "Not, not. a->b"           => " Not , not . a->b"
  " "                        => ""
}

test written_word_count {
  ""                           => 0
  " \n "                       => 0
  "mother-in-law :-)"          => 2
  "  Love,\nMom "              => 2
  "3 > 2 + 0 ... [sic] !"      => 8
  "déjà\tvu\u{a0}again"        => 3
  "\u{feff} Thanks! \u{200b} " => 1
}

test "a line is blank just if it has no words" (text: Text) {
  for line in lines_of(text) { expect line.is_blank() == words_of(line.text).is_empty() }
}
