import ./mailboxes { Message }
import ./samples { farm, farm_letter, mail, margaret_wrote, piano, quoted, sold }

// Counts a message that follows the farm letter, a reply with a + paragraph, and a signed note.
fn words_in(body: Str) -> Int {
  archive = samples.archive_of([
    farm_letter(),
    mail("Bob", 4, quoted("{farm}\n\nNOT ME")),
    mail("Ann", 5, "Home safe.\n\n-- \nAnn Hale"),
    Message { ..mail("Ann", 6, body), attachments: ["the old piano.jpg"] },
  ])

  edition = Edition(archive)
  letter = edition.carrier(edition.standings.size - 1)
  measure(edition, letter, edition.passages_by_letter()[letter])
}

test words_in {
  ""                                         => 0
  "Dear Mom,\n\nYes [please].\n\nLove,\nAnn" => 6
  "Yes.\n\n-- \nAnn Hale"                    => 1
  "Yes.\n\n-- \nMrs. Hale"                   => 4
  "Yes.\n\n{margaret_wrote}\n{quoted(farm)}" => 1
  "{margaret_wrote}\n> {sold}\n\nAt last.\n\n> {piano}" => 2
  "See below.\n\n{quoted("{farm}\n\nKEEP IT")}" => 4
  "Good.\n\n{quoted(quoted("{farm}\n\nNOT ME"))}" => 1
  "Wonderful!\n\nJoe wrote:\n> It's a girl!" => 1
}
