import ./samples { bodies, mail }

const lake = """
  We drove out to the lake on Sunday, and the ice was thick enough to walk
  on, though your father would not try it until the dog had gone out and
  come back with a stick that some boy had thrown clear across from Ohio.
  """

const broken = """
  > We drove out to the lake on Sunday, and the ice was thick enough to
  walk
  > on, though your father would not try it until the dog had gone out
  and
  > come back with a stick that some boy had thrown clear across from
  Ohio.
  """

fn reply_to(letter: Str, reply: Str) -> Text {
  bodies([mail("Mom", 1, letter), mail("Ann", 2, reply)])[1]
}

test "overflow goes with its quotation, at any depth" {
  expect reply_to(lake, "Brave dog.\n\n{broken}") == "Brave dog."
  expect bodies([
    mail("Mom", 1, lake),
    mail("Ann", 2, "Brave dog.\n\n{broken}"),
    mail("Bob", 3, "Very.\n\n> Brave dog.\n>\n> {broken.replace("\n", "\n> ")}"),
  ])[2] == "Very."
}

test "a quotation may have a mark on only its first line" {
  expect reply_to(lake, "Brave dog.\n\n> {lake}") == "Brave dog."
}

test "an answer isn't overflow, even if the original goes on with the same word" {
  question = "Will you be coming home for the whole of Easter week this year?"
  expect reply_to("{question} Yes or no?", "> {question}\nYes\n> Yes or no?")
    == "> {question}\n\nYes"
}

test "a lost letter that's broken all through is mended" {
  expect bodies([mail("Ann", 2, "Brave dog.\n\n{broken.replace("\nOhio.", " Ohio.")}")])
    == [lake, "Brave dog."]
}

test "one short line under a lost letter's is an answer" {
  question = "can you bring the big pot and the folding chairs when you come"
  expect bodies([mail("Ann", 2, "> {question}\nsure\n> and the dog")])[1] == "> {question}\n\nsure"
}

const mom_wrote = "On Mon, Mar 1, 2004 at 12:00 PM, Mom <mom@example.org> wrote:"

// Bob quotes Ann's reply, with her attribution as it's given here.
fn third_letter(attribution: Str, quoted_as: Str) -> Text {
  bodies([
    mail("Mom", 1, "Do you want the piano?"),
    mail("Ann", 2, "Yes.\n\n{attribution}\n> Do you want the piano?"),
    mail("Bob", 3, "Good.\n\nAnn wrote:\n> Yes.\n>\n> {quoted_as}\n>> Do you want the piano?"),
  ])[2]
}

test "an attribution overflows too" {
  expect third_letter(mom_wrote, mom_wrote.replace(" wrote:", "\nwrote:")) == "Good."
}

type Width = Int where 60 <= it <= 80

test "an attribution is mended wherever it overflows" (width: Width) {
  attribution = each(
    mom_wrote,
    "On Monday, March 1, 2004 at 12:00:00 PM Eastern Standard Time, Mom <mom@example.org> wrote:",
    "In a message dated 3/1/2004 12:00:00 PM Eastern Standard Time, mom@example.org writes:",
  )

  if attribution.size + 2 <= width { return }
  end = attribution[..width - 1].find_last(' ') else panic("it has several words")
  expect third_letter(attribution, "{attribution[..end]}\n{attribution[end + 1..]}") == "Good."
}
