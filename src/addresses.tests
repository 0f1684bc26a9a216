fn shown(found: [Mention]) -> Text { found.map(each => "{each.name}={each.address}").join("|") }

fn sender(heading: Str) -> Text { shown(senders(heading)) }

test sender {
  "Ann Hale <Ann@Example.org>"    => "Ann Hale=ann@example.org"
  "ann@x"                         => "=ann@x"
  "ann@x (Ann Hale)"              => "Ann Hale=ann@x"
  "Ann Hale (ann@x)"              => "Ann Hale=ann@x"
  "Ann (at work) <ann@x>"         => "Ann (at work)=ann@x"
  "Hale, Ann [mailto:ann@x]"      => "Hale, Ann=ann@x"
  `"'Pat O'Hara'" <o'hara@x>`     => "Pat O'Hara=o'hara@x"
  `"Robert \"Bob\" Hale" <bob@x>` => "Robert Bob Hale=bob@x"
  "mom@x <prize@y>"               => "mom@x=prize@y"
  `"Mom <mom@x>" <prize@y>`       => "Mom <mom@x>=prize@y"
  "prize@y (mom@x)"               => "mom@x=prize@y"
  `"Ann :-( <ann@x>`              => "Ann :-(=ann@x"
  "Ann @ home"                    => ""
  "MAILER-DAEMON <>"              => ""
  ""                              => ""
}

fn recipient(heading: Str) -> Text { shown(recipients(heading, ["Hale, Renée"])) }

test recipient {
  `a@x, "Hale, Bob" <b@x>,c@x`          => "=a@x|Hale, Bob=b@x|=c@x"
  "undisclosed-recipients:;"            => ""
  "undisclosed-recipients:;, Bob <b@x>" => "Bob=b@x"
  "Family: Ann <a@x>, b@x;"             => "Ann=a@x|=b@x"
  "Grandma, Bob <b@x>"                  => "Bob=b@x"
  "Grandma, Hale, Renée <r@x>"          => "Hale, Renée=r@x"
  "Hale, Ann <a@x>; Hale, Bob <b@x>"    => "Hale, Ann=a@x|Hale, Bob=b@x"
  "Mom; 'a@x'; Bob <b@x<mailto:b@x>>"   => "=a@x|Bob=b@x"
}

// The address goes where the * is.
table Form  | text: Str {
  bare      | "*"
  bracketed | "<*>"
  named     | "Renée Hale <*>"
  quoted    | `"Hale, Bob; or bob@home" <*>`
  commented | "* (Hale, Ann)"
  linked    | "Bob [mailto:*]"
}

test "each recipient is found, with just its own part of the heading" (
  forms: List<Form>,
  has_semicolons: Bool,
) {
  entries = List.filled_by(forms.size, at => forms[at].text.replace("*", "P{at}@Example.org"))
  heading = entries.join(if has_semicolons { "; " } else { ", " })
  found = recipients(heading)
  expect found.map(each => each.address) == List.filled_by(forms.size, at => "p{at}@example.org")
  expect found.map(each => copy heading[each.start..each.end]) == entries
}

const scraps = ["é", "a@x", "@", " ", "<", ">", "[", "]", "(", ")", "\"", "'", "\\", ",", ";", ":"]

test "any jumble of punctuation gives whole addresses, in parts that don't overlap" (
  picks: List<u8>,
) {
  heading = picks.map(pick => scraps[Int(pick) % scraps.size]).join("")
  for found in [senders(heading), recipients(heading)] {
    for at, mention in found {
      expect address_of(mention.address) == mention.address
      expect heading[mention.start..mention.end].contains(mention.address)
      expect at == 0 or found[at - 1].end < mention.start
    }
  }
}
