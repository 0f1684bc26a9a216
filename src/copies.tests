import ./mailboxes { Message }
import ./samples { farm, farm_letter, mail, piano, printed, quoted, sold }

const ann_wrote = "On Thu, Mar 4, 2004 at 10:00 AM, Ann Hale <ann@example.org> wrote:"
const never_liked = "I never liked that farm, to tell you the honest truth."
const yes_please = "Yes please, if Bob will bring it over in his truck."
const all_well = "We are all well here, and the children send their love."
const fullest = "{never_liked}\n\n{yes_please}\n\n{all_well}"

// A reply with a copy of Ann's lost letter.
fn reply_with(text: Str, day: Int) -> Message {
  mail("Bob", day, "Reply {day}.\n\n{ann_wrote}\n{quoted(text)}")
}

test "a shorter copy is rescued too, if only it has the lines that are answered" {
  shorter = "> {sold}\n\n{never_liked}\n\n> {piano}\n\n{yes_please}"
  letters = printed([farm_letter(), reply_with(fullest, 5), reply_with(shorter, 6)])
  expect letters.map(letter => letter.body) == [farm, fullest, shorter, "Reply 5.", "Reply 6."]
  expect letters[2].title == "Letter 3 (RESCUED): Thursday, 4 March 2004"
  expect letters[2].note.starts_with("[Source: rescued from a quotation in letter 5 ")
  expect letters[2].note.ends_with(" It quotes letter 1.]")
  expect letters[3].note == "[Source: inbox, message 5. It quotes letter 2.]"
  expect letters[4].note == "[Source: inbox, message 6. It quotes letter 3.]"
}
