import ./samples { in_year, mail, of_family, printed, sold, with_min_words }

fn range_in(text: Str) -> (Int, Int)? { Years.read(text).map(years => (years.first, years.last)) }

test range_in {
  "2004"      => (2004, 2004)
  "2004-2004" => (2004, 2004)
  "2004-2006" => (2004, 2006)
}

test "any other form is refused, and so is a backward range" {
  expect range_in(each("2006-2004", "", "04", "2004-06", "2004-", "-2004", "+204", "20040")) is none
  expect range_in(each("2004-2005-2006", "2004,2005", "2004 - 2005", " 2004", "last")) is none
}

test "a rescued letter goes by its own year, or else its message's, or else is in every year" {
  (introduction, own_year) =
    each(("On 1 May 2003, Ann wrote:", some(2003)), ("On 1/5/2003, Ann wrote:", none), ("", none))
  is_dated = each(true, false)
  year = each(2003, 2004, 2005)

  var reply = mail("Mom", 3, "Good.\n\n{introduction}\n> {sold}")
  if not is_dated { reply.sent = none }
  is_chosen = printed([reply], in_year(year)).any(letter => letter.title.contains("(RESCUED)"))
  expect is_chosen == if own_year is some(own) { year == own } else { year == 2004 or not is_dated }
}

const hales = "mom@example.org Mother\nann@example.org"

fn is_message_chosen(sender: Str, recipients: Str) -> Bool {
  not printed([Message { ..mail(sender, 1, sold), recipients }], of_family(hales)).is_empty()
}

test is_message_chosen {
  "Mom", "shop@example.org, ANN@example.org"     => true
  "Mom", ""                                      => true
  "Mom", "undisclosed-recipients:;"              => true
  "Mom", "shop@example.org"                      => false
  "Mom", `"ann@example.org" <joann@example.org>` => false
  "Supermom", "ann@example.org"                  => false
  "Shop", ""                                     => false
}

fn is_forward_chosen(forwarder: Str, headers: Str) -> Bool {
  forward = mail(forwarder, 1, "Look.\n\n--- Forwarded message ---\n{headers}\n\n{sold}")
  printed([forward], of_family(hales)).any(letter => letter.title.contains("(RESCUED)"))
}

test is_forward_chosen {
  "Ann", "From: shop@example.org"                                        => true
  "Shop", "From: M [mailto:mom@example.org]\nTo: Joe; 'ann@example.org'" => true
  "Shop", "From: mom@example.org\nCc: ann@example.org"                   => true
  "Shop", "From: mom@example.org"                                        => false
  "Shop", "From: mom@example.org\nTo: Ann"                               => false
  "Shop", "From: Mother\nTo: ann@example.org"                            => false
}

test "a list's name replaces all of a name that has a comma" {
  margaret = "Hale, Margaret <mom@example.org>"
  message = Message {
    place: "message 1",
    sender: margaret,
    recipients: margaret,
    names_with_commas: ["Hale, Margaret"],
  }

  expect printed([message], of_family(hales))[0].heading
    == "Letter 1: Undated\nFrom: Mother\nTo: Mother"
}

test "a number of words is a whole number, 1 or more" {
  expect MinWords.read("1")?.count == 1 and MinWords.read("020")?.count == 20
  expect MinWords.read("9".repeat(30))?.count == Size.largest()
  expect MinWords.read(each("0", "00", "-1", "+5", "", "2.5", "1e3", "1,000", " 5", "five")) is none
}

test "a message with just enough words is chosen, and a rescued letter always is" {
  messages = [mail("Ann", 2, "What wonderful news!\n\nJoe wrote:\n> Twins!")]
  expect printed(messages, with_min_words(3)).map(letter => letter.title.cut(':').0)
    == ["Letter 1 (RESCUED)", "Letter 2"]
  expect printed(messages, with_min_words(4)).map(letter => letter.title.cut(':').0)
    == ["Letter 1 (RESCUED)"]
}
