# Reviews

## 7 January 2027, at 538f7f1

All of this was run through the built program.

**Tried:** several mail programs' styles of quoting, answers typed into quotations, sign-offs,
encodings, odd dates, odd and cut mbox files, links, a mailbox given twice, `--out` aimed at a mailbox
or a list, the edges of `--min-words`, and the gaps that README.md names.

**Held up:** about 2,900 random mailboxes caused no panic. In those, `--min-words` changed no letter's
text and left out no rescued letter, and it agreed with a separate count of the letters that show no
introduction. No way was found to change a mailbox. A conversation 1,000 quotations deep took under a
second, and 2.3 GB of mail with photographs took 78 seconds.

### Bugs, worst first

Each run exits with 0 and gives no warning. Mom is `Mom <mom@example.org>`.

Bugs 1, 3 and 6 use this letter from Mom, dated 3 March 2004, with the subject "Visit":

    Shall we come Saturday or Sunday?

    Your father would rather not drive on Sunday.

    Love, Mom

In 1 and 3, Ann's reply of 4 March, "RE: Visit", names it in In-Reply-To and begins:

    See below.

    -----Original Message-----
    From: Mom [mailto:mom@example.org]
    Sent: Wednesday, March 03, 2004 10:00 AM
    To: Ann
    Subject: Visit

    Shall we come Saturday or Sunday?

**1. A short answer is dropped if the quoted letter has the same words further down.**
- Input: Ann's reply ends with a blank line and `Sunday.`
- Right: her letter shows the question and `+ Sunday.` (rules 2 and 3).
- Got: her letter is just "See below." Nothing shows that she answered.
- Also: Mom's second paragraph is `Saturday is better for your father.`, and Ann quotes the whole
  letter and types `Saturday` under the question. Her answer is printed as Mom's, `> Saturday`, and
  Mom's sentence is marked `+`.

**2. A message vanishes if its envelope has a second, escaped line,** as relayed mail can.
- Input: an mbox file with a multipart message, such as a note with a photograph, and then:

      From x@example.org Wed Mar  3 10:00:00 2004
      >From ann@example.org Thu Mar  4 10:00:00 2004
      From: Ann <ann@example.org>
      Date: 4 Mar 2004 10:00:00 -0500
      Subject: Baby

      It is a girl!

- Right: two letters. NOTES.md says that a sender and a date start a message, and this one is read
  properly when it's first in the file.
- Got: "1 letter.", and no trace of Ann's. After a plain message, it's run into that one instead.

**3. An answer is printed as a letter from the person who asked.**
- Input: Ann's reply ends with a blank line and `Saturday, please, since Bob has to work. Love, Ann`.
- Right: two letters, with the answer under its question in Ann's (rules 2 and 3). Mom's letter isn't
  lost, so README.md's warning about a lost letter's unmarked copy doesn't apply.
- Got: a third letter, RESCUED, from Mom and dated 3 March, with the question and Ann's answer. Its
  note says "The original wasn't found". Ann's letter is just "See below."

**4. A lost letter is taken for one from years before, if its date is like 12/25/08 or 3/4/2009.**
- Input: Mom writes `Merry Christmas! Love, Mom` on 25 December 2004, with the subject "Christmas".
  On 26 December 2008, Ann's "Re: Christmas" replies to a message that isn't in the mailbox:

      You too.

      On 12/25/08, Mom <mom@example.org> wrote:
      > Merry Christmas! Love, Mom

- Right: a rescued letter, with an uncertain date (rule 4). No reading of 12/25/08 is in 2004, and
  NOTES.md asks for "nothing to say that the writer or the day differs". With `12/25/2008` it's rescued.
- Got: none is rescued, the line with the date is dropped, and Ann's note says that she quotes the
  letter of 2004.
- Also, with real news: Mom's "News" of March 2004 is `We sold the house.` The lost one, quoted the
  same way in a "Re: News" that says "So sorry.", is `Your father died last night.` Both end with the
  paragraphs `Give my love to Bob and the children, and write when you can.` and `Love, Mom`. The
  death is printed in the reply, marked `+` as if typed in. With `--min-words 20` it's printed nowhere,
  though a rescued letter is never too short.

**5. A whole mbox file is dropped if its lines end in a carriage return alone,** as on early Macs.
- Input: an mbox file of two messages, with each line feed changed to a carriage return.
- Right: two letters, or else exit 1 because the file can't be read.
- Got: "1 letter.", undated, from "(unknown)", with "[No words of its own.]" and no note of damage.

**6. Outlook's headers aren't recognized if the From line is wrapped.**
- Input: Ann writes "Thanks!" above these lines and an unmarked copy of Mom's letter:

      ________________________________
      From: Margaret Hale [mailto:margaret.hale@example.org] On Behalf Of
      Mom
      Sent: Wednesday, March 03, 2004 10:00 AM
      To: Ann
      Subject: Visit

- Right: Ann's letter is "Thanks!", and quotes Mom's. `--min-words 20` leaves it out.
- Got: the headers and all of Mom's letter are printed as Ann's own writing, and `--min-words 20`
  chooses it.
- Also: under `-----Original Message-----`, with "Behalf Of Mom" on the second line, a short letter
  that's in the mailbox is printed again as RESCUED and "Undated", with the other headers as its text.

**7. A letter isn't decoded if a space follows its encoding's name.**
- Input: `Content-Transfer-Encoding: base64` with a space after it, and the text
  `SXQgaXMgYSBnaXJsIQ==`.
- Right: "It is a girl!", or else a note that it couldn't be decoded, as NOTES.md says.
- Got: the base64 is printed as the letter, with no note. Quoted-printable stays as `caf=C3=A9`.

**8. A sign-off with no comma is taken out as a signature.**
- Input: three different letters that end with the two lines `Love always` and `Mom`.
- Right: both lines stay. NOTES.md says that a sign-off is part of the letter however often it recurs.
- Got: each letter ends "Love always", and "Mom" is signature 1. `Yours truly` and `Love you lots`
  lose the name too. `Take care` and `Mom` both go.

**9. An introduction isn't recognized if the name is in lower case.**
- Input: "Thanks!", and then `On Mar 3, 2004, at 4:12 PM, margaret hale wrote:` above
  `> We sold the house.`, whose original is lost.
- Right: the rescued letter is from margaret hale, on 3 March 2004. The reply has one word.
- Got: it's "Undated" and from "(unknown)". The introduction is printed as the reply's own writing,
  and `--min-words 5` chooses the reply.

**10. The sender's indented paragraph is rescued as someone else's letter.**
- Input: HTML mail with
  `<blockquote style="margin: 0 0 0 40px; border: medium none; padding: 0px;">My own poem</blockquote>`.
- Right: it's the sender's own, as NOTES.md says of a blockquote whose left border is turned off.
- Got: a RESCUED letter from "(unknown)".

**11. An attachment's name is garbled.**
- Input: a part with `name="Grand-mère.jpg"`, written in plain UTF-8.
- Right: that name, or a note that some characters may be wrong.
- Got: the "è" is two replacement characters, with no such note.

### For the owner to decide

These follow README.md or NOTES.md, or may be deliberate, but each could hurt.

Words that are left out:
- `On 3 March 2004, Yes please Mom <mom@example.org> wrote:` loses the typed "Yes please".
- Of a Maildir's `cur/1` and `new/1`, one isn't read, even if they're different messages.
- With two To headers, `--family` leaves out a letter whose listed recipient is in the second.
- HTML mail loses its links' addresses and its lists' numbers, so "3. Yes" is just "Yes".
- `--out` replaces a manuscript that has been edited by hand, even with a list from `--people`.

Words under the wrong name:
- Ann quotes a diary under `On June 6, 1944 at 6:30 AM, Grandpa wrote:`, and goes on with her letter.
  All the rest of it, down to "Love, Ann", becomes Grandpa's letter of 1944.
- An answer that's typed into an unmarked copy as `>> Saturday, please.` becomes a rescued letter from
  "(unknown)", without its question. A sender's own `>50 people came` or `>:(` is rescued too.
- A lower-case "yes" and "no", between a lost letter's long lines with no full stops, are run into
  that letter as its own words. README.md's list of misplaced words doesn't have this case.
- An unmarked copy under `Mom <mom@example.org> wrote:`, with no date, is printed as the sender's own.
- So is a quoted line that begins `>From ` in an mbox file.
- A reply between an attribution and its `>` lines is rescued as the quoted writer's, if a sentence is
  above the attribution. "Thanks Joe <joe@example.org> wrote:" makes a letter from "Thanks Joe".
- A `+` also marks words that nobody typed in: a paragraph that only a lost letter's shorter copy has,
  part of a signature, and a quoted `Organization:` header with those under it.
- Bob's lost letter of 2009 isn't rescued if its one sentence, of eight words or more, is also in
  Mom's of 2004. The reply keeps his name and points to her letter.

Choosing:
- With `--family`, one quoted sentence from a clinic's message brings in all of it, private results
  included, as background.
- With `--min-words`, a "Thanks!" that a longer reply quotes is still printed. That's the open question
  in NOTES.md.

Smaller things:
- A letter goes to the end if its Date has no time, or if its introduction says 2130.
- An invisible mark of writing direction, such as U+200E, is printed as a replacement character.
- A Maildir is refused whole, with exit 1, if it has a link to a folder or a message outside it, or a
  folder with `cur` and no `new`.
