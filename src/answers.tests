// In a sketch, A is an answer, q is quoted by its writer, b is bulk that's quoted the same
// way, and o is an older letter inside those. s is the quoted letter's signature, and z is the
// older one's. The result has a dash for each one that isn't kept.
fn kept_in(sketch: Str) -> Text {
  parts = sketch.bytes.map(mark => match mark {
    'A' => Part { voice: 0, is_answer: true }
    'o' => Part { voice: 2, quoted_by: 1, is_answer: false }
    's' => Part { voice: 1, quoted_by: 0, is_answer: false, is_signature: true }
    'z' => Part { voice: 2, quoted_by: 1, is_answer: false, is_signature: true }
    else => Part { voice: 1, quoted_by: 0, is_answer: false, is_bulk: mark == 'b' }
  })

  var shown = ""
  for at, is_kept in answered(parts) {
    shown.add(if is_kept or parts[at].is_answer { sketch[at..at + 1] } else { "-" })
  }

  shown
}

test kept_in {
  "Aqqo"    => "A---"
  "qqAqAqo" => "qqAqA--"
  "bbAbbA"  => "bbAbbA"
  "AbqbA"   => "A-q-A"
  "oqAq"    => "-qA-"
  "qoAq"    => "qoA-"
  ""        => ""
  "bbAs"    => "bbA-"
  "bssAq"   => "bssA-"
  "bsbAq"   => "b-bA-"
  "sAsA"    => "sA-A"
  "bqsA"    => "-q-A"
  "qosA"    => "qo-A"
  "qozsAq"  => "qo-sA-"
  "oqzAq"   => "oqzA-"
  "oqzA"    => "-q-A"
}
