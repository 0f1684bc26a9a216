fn sample() -> PhraseIndex {
  var index = PhraseIndex.new()
  index.add(0, " we drove to the lake and we drove to the sea")
  index.add(1, " we drove to the farm")
  index
}

test "the rarest phrase narrows the search" {
  expect sample().candidates([" we drove to the"]) == [1, 0]
  expect sample().candidates([" we drove to the lake", " and"]) == [0]
  expect sample().candidates([" we drove to the moon"]) == []
  expect sample().candidates([" we drove to"]) is none
}

test "the closest text shares the most phrases" {
  expect sample().closest(" we drove to the farm at dawn")
    == Overlap { text: 1, shared: 2, total: 4 }
  expect sample().closest(" nothing like it at all") is none
}

test find_words {
  " a barn a bar", " a bar", 0 => 7
  " a b a b", " a b", 1        => 4
  " a barn", " a bar", 0       => none
  " a", " a", 9                => none
}
