import ./mailboxes { Message }
import ./samples {
  farm, in_year, mail, manuscript_of, piano, printed, quoted, sold, with_min_words,
}

// Lists the letters that come with those of 2005.
fn background_of(messages: List<Message>) -> List<Text> {
  printed(messages, in_year(2005))
    .filter(letter => letter.title.contains("BACKGROUND"))
    .map(letter => letter.body)
}

test "a chain of replies is background, and is referred to by its new numbers" {
  letters = printed(
    [
      mail("Bob", 1, "Any word?"),
      mail("Mom", 2, sold),
      mail("Joe", 3, "{piano}\n\n> {sold}"),
      mail("Ann", 4, "> {piano}\n\nYes.", year: 2005),
    ],
    in_year(2005),
  )

  expect letters.map(letter => "{letter.title.cut(':').0} {letter.note}") == [
    "Letter 1 (BACKGROUND) [Source: inbox, message 2.]",
    "Letter 2 (BACKGROUND) [Source: inbox, message 3. It quotes letter 1.]",
    "Letter 3 [Source: inbox, message 4. It quotes letter 2.]",
  ]
}

test "a letter is background if it's quoted only inside another quotation" {
  reply = mail("Ann", 4, "Yes.\n\n> {piano}\n>\n> > {sold}", year: 2005)
  expect background_of([mail("Mom", 2, sold), mail("Joe", 3, piano), reply]) == [sold, piano]
}

test "so is each letter that a quotation was pieced together from" {
  reply = mail("Ann", 4, "Yes.\n\n{quoted(farm)}", year: 2005)
  expect background_of([mail("Mom", 2, sold, "Farm"), mail("Joe", 3, piano, "Piano"), reply])
    == [sold, piano]
}

test "so is a letter whose quotation is all altered" {
  reply = mail("Ann", 4, "Yes.\n\n> {sold.replace("Ohio", "Iowa")}", year: 2005)
  expect background_of([mail("Mom", 2, sold), reply]) == [sold]
}

test "so is the letter that prints what was typed into a quotation" {
  typed = quoted("{farm}\n\nYES")
  expect background_of([
    mail("Mom", 2, farm),
    mail("Ann", 3, typed),
    mail("Bob", 4, "Good.\n\n{quoted(typed)}", year: 2005),
  ]).map(body => body.contains("+ YES")) == [false, true]
}

test "so is the first letter with a repeated introduction, unless a printed letter has that too" {
  thanks = "Thanks Mom wrote:\n> {sold}"
  messages: List<Message> = [
    mail("Mom", 2, sold),
    mail("Joe", 3, "Well done.\n\n{thanks}"),
    mail("Bob", 5, "Yes.\n\n{quoted("{piano}\n\n{thanks}")}", year: 2005),
  ]

  without = manuscript_of(messages + [mail("Ann", 4, piano)], in_year(2005))
  expect without.contains("Thanks Mom") and without.contains("Well done.")

  with_it = manuscript_of(messages + [mail("Ann", 4, "{piano}\n\n{thanks}")], in_year(2005))
  expect with_it.contains("Thanks Mom") and not with_it.contains("Well done.")
}

test "a short note is background if a printed letter quotes it, so that its words aren't lost" {
  letters = printed(
    [
      mail("Bob", 1, "Any word?"),
      mail("Joe", 2, "Call me."),
      mail("Ann", 3, "Will do.\n\n> Call me."),
      mail("Mom", 4, "{sold}\n\n> Any word?"),
    ],
    with_min_words(5),
  )

  expect letters.map(letter => "{letter.title.cut(':').0} {letter.body} {letter.note}") == [
    "Letter 1 (BACKGROUND) Any word? [Source: inbox, message 1.]",
    "Letter 2 {sold} [Source: inbox, message 4. It quotes letter 1.]",
  ]
}

test "only the signatures that printed letters have or quote are listed, under new numbers" {
  var messages = List<Message>()
  for at, name in ["Joe", "Joe", "Mom", "Mom", "Ann"] {
    messages.push(mail(name, at + 1, "Note {at}.\n\n-- \n{name} Hale"))
  }

  messages.push(mail("Ann", 9, "Yes.\n\n-- \nAnn Hale\n\n> -- \n> Mom Hale", year: 2005))
  manuscript = manuscript_of(messages, in_year(2005))
  expect manuscript.starts_with("FAMILY LETTERS\n\n1 letter.\nLeft out: 5 letters.\n\n")
  expect manuscript.contains("Left out: signature 2.]")
  expect manuscript.ends_with(
    "of the letters\n\n[Signature 1]\n--\nMom Hale\n\n[Signature 2]\n--\nAnn Hale\n"
  )
}

test "the count of letters left out is given even if that's none or all" {
  messages = [mail("Mom", 2, sold)]
  expect manuscript_of(messages, in_year(2004)).contains("\n1 letter.\nLeft out: 0 letters.\n")
  expect manuscript_of(messages, in_year(2005))
    == "FAMILY LETTERS\n\n0 letters.\nLeft out: 1 letter.\n"
}
