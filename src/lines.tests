test line_of {
  "  a verse " => Line { depth: 0, text: "  a verse" }
  "> > a"      => Line { depth: 2, text: "a" }
  " >>>a > b"  => Line { depth: 3, text: "a > b" }
  ">\u{a0}"    => Line { depth: 1, text: "" }
}

test words_of {
  "It’s  a\n“long”\u{a0}way" => " It's a \"long\" way"
  "to > the >> farm"         => " to the farm"
  "Not, not. a->b"           => " Not , not . a->b"
  " "                        => ""
}

test "a line is blank just if it has no words" (text: Text) {
  for line in lines_of(text) { expect line.is_blank() == words_of(line.text).is_empty() }
}
