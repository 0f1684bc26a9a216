import ./samples { in_year, mail, printed, sold }

fn range_in(text: Str) -> (Int, Int)? { Years.read(text).map(years => (years.first, years.last)) }

test range_in {
  "2004"      => (2004, 2004)
  "2004-2004" => (2004, 2004)
  "2004-2006" => (2004, 2006)
}

test "any other form is refused, and so is a backward range" {
  expect range_in(each("2006-2004", "", "04", "2004-06", "2004-", "-2004", "+204", "20040")) is none
  expect range_in(each("2004-2005-2006", "2004,2005", "2004 - 2005", " 2004", "last")) is none
}

test "a rescued letter goes by its own year, or else its message's, or else is in every year" {
  (introduction, own_year) =
    each(("On 1 May 2003, Ann wrote:", some(2003)), ("On 1/5/2003, Ann wrote:", none), ("", none))
  is_dated = each(true, false)
  year = each(2003, 2004, 2005)

  var reply = mail("Mom", 3, "Good.\n\n{introduction}\n> {sold}")
  if not is_dated { reply.sent = none }
  is_chosen = printed([reply], in_year(year)).any(letter => letter.title.contains("(RESCUED)"))
  expect is_chosen == if own_year is some(own) { year == own } else { year == 2004 or not is_dated }
}
