test "blank lines and comments are ignored, and a # inside a word isn't one" {
  list = "\u{feff}A@x  Aunt\tAnn #3 messages\r\n \r\n # b@x\nc#@x C# Bob\nd@x # Dad"
  expect Family.read(list).names
    == Map.of_pairs([("a@x", "Aunt Ann"), ("c#@x", "C# Bob"), ("d@x", "")])
}

test "a line has to begin with an address" {
  line = each("Mom mom@x", "Mom", "@x", "mom@", "<mom@x>", "mom@x, Mom", "mom@x,dad@x")
  expect Family.read("a@x\n\n{line}") fails BadLine { number: 3, problem: :no_address }
}

test "an address can't be repeated, even in another case" {
  expect Family.read("# Us\nzoë@x\nZOË@X Zoë") fails BadLine { number: 3, problem: :repeated }
}

fn with_names(heading: Str) -> Text {
  Family.read("mom@x Mom\nann@x Ann\nbob@x").renamed(heading, addresses.recipients(heading))
}

test with_names {
  `"Hale, M." <MOM@x>,ann@x (Annie)`      => "Mom,Ann"
  "Robert <Bob@x>, supermom@x, mom@x.org" => "Robert <Bob@x>, supermom@x, mom@x.org"
  `"mom@x" <prize@y>`                     => `"mom@x" <prize@y>`
  "Hales: mom@x, <ann@x>;, Joe <joe@x>"   => "Hales: Mom, Ann;, Joe <joe@x>"
  "M [mailto:mom@x] On Behalf Of Dad"     => "Mom On Behalf Of Dad"
  "Grandma, Margaret [mailto:mom@x]"      => "Grandma, Mom"
}
