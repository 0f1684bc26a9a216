fn name_and_address(text: Str) -> Text {
  writer = Writer(text)
  "{writer.name.join("|")}={writer.address}"
}

test name_and_address {
  ""                                     => "="
  `"Hale, Ann" [MAILTO:Ann@example.org]` => "hale|ann=ann@example.org"
  "'ann@example.org' (Ann)"              => "ann=ann@example.org"
  "Peg <peg.o'hara@example.org>"         => "peg|peg.o=hara@example.org"
}

fn may_be_nickname(text: Str) -> Bool { Writer(text, is_set_off: true).may_be_nickname }

test may_be_nickname {
  "Aunt Peg O'Hara [mailto:peg@example.org]"  => true
  "Aunt Peg O'Hara [mailto: peg@example.org]" => true
  "Dear Aunt Peg O'Hara <peg@example.org>"    => false
  "Peg"                                       => false
}
