import ./lines { lines_of }

// Passages 0 and 1 are an original letter, and passage 2 is all of a later message.
fn ledger_with(later: Str) -> Ledger {
  var transcript = Transcript()
  transcript.add_message(0, lines_of("We sold the\nfarmhouse.\n\nIt is gone."))
  transcript.add_message(1, lines_of(later))
  Ledger(transcript)
}

fn is_removed(later: Str, offset: Size) -> Bool {
  var ledger = ledger_with(later)
  ledger.pin(0)
  ledger.pin(1)
  _ = ledger.remove(2, Place { start: 0, end: 2, offset })
  not ledger.is_printed(2)
}

test is_removed {
  "> We sold\n> the farmhouse.", 0 => true
  "> farmhouse. It is gone.", 12   => true
  "> We sold the farm", 0          => false
  "> house.", 17                   => false
  "> We never sold", 0             => false
  "> We sold", 99                  => false
  "We sold the farmhouse.", 0      => false
}

test "words that might still be removed don't count as printed" {
  var ledger = ledger_with("> We sold")
  expect not ledger.remove(2, Place { start: 0, end: 1, offset: 0 })
  expect not ledger.remove(2, Place { start: 2, end: 3, offset: 0 })
}

test "words that are split between two letters don't count as printed" {
  var transcript = Transcript()
  for at, body in ["We sold", "the farm", "> We sold the farm"] {
    transcript.add_message(at, lines_of(body))
  }

  var ledger = Ledger(transcript)
  ledger.pin(0)
  ledger.pin(1)
  expect not ledger.remove(2, Place { start: 0, end: 2, offset: 0 })
}
