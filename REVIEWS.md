# Reviews

Bugs 2, 4, 12 and 13 have since been fixed, and AOL's brackets are now read. The owner has settled the
other questions as the program behaves, and hasn't asked for the other bugs to be fixed.

## 7 January 2027, at 538f7f1

All of this was run through the built program.

**Tried:** several mail programs' styles of quoting, answers typed into quotations, sign-offs,
encodings, odd dates, odd and cut mbox files, links, a mailbox given twice, `--out` aimed at a mailbox
or a list, the edges of `--min-words`, and the gaps that README.md names.

**Held up:** about 2,900 random mailboxes caused no panic. In those, `--min-words` changed no letter's
text and left out no rescued letter, and it agreed with a separate count of the letters that show no
introduction. No way was found to change a mailbox. A conversation 1,000 quotations deep took under a
second, and 2.3 GB of mail with photographs took 78 seconds.

### Bugs, worst first

Each run exits with 0 and gives no warning. Mom is `Mom <mom@example.org>`.

Bugs 1, 3 and 6 use this letter from Mom, dated 3 March 2004, with the subject "Visit":

    Shall we come Saturday or Sunday?

    Your father would rather not drive on Sunday.

    Love, Mom

In 1 and 3, Ann's reply of 4 March, "RE: Visit", names it in In-Reply-To and begins:

    See below.

    -----Original Message-----
    From: Mom [mailto:mom@example.org]
    Sent: Wednesday, March 03, 2004 10:00 AM
    To: Ann
    Subject: Visit

    Shall we come Saturday or Sunday?

**1. A short answer is dropped if the quoted letter has the same words further down.**
- Input: Ann's reply ends with a blank line and `Sunday.`
- Right: her letter shows the question and `+ Sunday.` (rules 2 and 3).
- Got: her letter is just "See below." Nothing shows that she answered.
- Also: Mom's second paragraph is `Saturday is better for your father.`, and Ann quotes the whole
  letter and types `Saturday` under the question. Her answer is printed as Mom's, `> Saturday`, and
  Mom's sentence is marked `+`.

**2. A message vanishes if its envelope has a second, escaped line,** as relayed mail can.
- Input: an mbox file with a multipart message, such as a note with a photograph, and then:

      From x@example.org Wed Mar  3 10:00:00 2004
      >From ann@example.org Thu Mar  4 10:00:00 2004
      From: Ann <ann@example.org>
      Date: 4 Mar 2004 10:00:00 -0500
      Subject: Baby

      It is a girl!

- Right: two letters. NOTES.md says that a sender and a date start a message, and this one is read
  properly when it's first in the file.
- Got: "1 letter.", and no trace of Ann's. After a plain message, it's run into that one instead.

**3. An answer is printed as a letter from the person who asked.**
- Input: Ann's reply ends with a blank line and `Saturday, please, since Bob has to work. Love, Ann`.
- Right: two letters, with the answer under its question in Ann's (rules 2 and 3). Mom's letter isn't
  lost, so README.md's warning about a lost letter's unmarked copy doesn't apply.
- Got: a third letter, RESCUED, from Mom and dated 3 March, with the question and Ann's answer. Its
  note says "The original wasn't found". Ann's letter is just "See below."

**4. A lost letter is taken for one from years before, if its date is like 12/25/08 or 3/4/2009.**
- Input: Mom writes `Merry Christmas! Love, Mom` on 25 December 2004, with the subject "Christmas".
  On 26 December 2008, Ann's "Re: Christmas" replies to a message that isn't in the mailbox:

      You too.

      On 12/25/08, Mom <mom@example.org> wrote:
      > Merry Christmas! Love, Mom

- Right: a rescued letter, with an uncertain date (rule 4). No reading of 12/25/08 is in 2004, and
  NOTES.md asks for "nothing to say that the writer or the day differs". With `12/25/2008` it's rescued.
- Got: none is rescued, the line with the date is dropped, and Ann's note says that she quotes the
  letter of 2004.
- Also, with real news: Mom's "News" of March 2004 is `We sold the house.` The lost one, quoted the
  same way in a "Re: News" that says "So sorry.", is `Your father died last night.` Both end with the
  paragraphs `Give my love to Bob and the children, and write when you can.` and `Love, Mom`. The
  death is printed in the reply, marked `+` as if typed in. With `--min-words 20` it's printed nowhere,
  though a rescued letter is never too short.

**5. A whole mbox file is dropped if its lines end in a carriage return alone,** as on early Macs.
- Input: an mbox file of two messages, with each line feed changed to a carriage return.
- Right: two letters, or else exit 1 because the file can't be read.
- Got: "1 letter.", undated, from "(unknown)", with "[No words of its own.]" and no note of damage.

**6. Outlook's headers aren't recognized if the From line is wrapped.**
- Input: Ann writes "Thanks!" above these lines and an unmarked copy of Mom's letter:

      ________________________________
      From: Margaret Hale [mailto:margaret.hale@example.org] On Behalf Of
      Mom
      Sent: Wednesday, March 03, 2004 10:00 AM
      To: Ann
      Subject: Visit

- Right: Ann's letter is "Thanks!", and quotes Mom's. `--min-words 20` leaves it out.
- Got: the headers and all of Mom's letter are printed as Ann's own writing, and `--min-words 20`
  chooses it.
- Also: under `-----Original Message-----`, with "Behalf Of Mom" on the second line, a short letter
  that's in the mailbox is printed again as RESCUED and "Undated", with the other headers as its text.

**7. A letter isn't decoded if a space follows its encoding's name.**
- Input: `Content-Transfer-Encoding: base64` with a space after it, and the text
  `SXQgaXMgYSBnaXJsIQ==`.
- Right: "It is a girl!", or else a note that it couldn't be decoded, as NOTES.md says.
- Got: the base64 is printed as the letter, with no note. Quoted-printable stays as `caf=C3=A9`.

**8. A sign-off with no comma is taken out as a signature.**
- Input: three different letters that end with the two lines `Love always` and `Mom`.
- Right: both lines stay. NOTES.md says that a sign-off is part of the letter however often it recurs.
- Got: each letter ends "Love always", and "Mom" is signature 1. `Yours truly` and `Love you lots`
  lose the name too. `Take care` and `Mom` both go.

**9. An introduction isn't recognized if the name is in lower case.**
- Input: "Thanks!", and then `On Mar 3, 2004, at 4:12 PM, margaret hale wrote:` above
  `> We sold the house.`, whose original is lost.
- Right: the rescued letter is from margaret hale, on 3 March 2004. The reply has one word.
- Got: it's "Undated" and from "(unknown)". The introduction is printed as the reply's own writing,
  and `--min-words 5` chooses the reply.

**10. The sender's indented paragraph is rescued as someone else's letter.**
- Input: HTML mail with
  `<blockquote style="margin: 0 0 0 40px; border: medium none; padding: 0px;">My own poem</blockquote>`.
- Right: it's the sender's own, as NOTES.md says of a blockquote whose left border is turned off.
- Got: a RESCUED letter from "(unknown)".

**11. An attachment's name is garbled.**
- Input: a part with `name="Grand-mère.jpg"`, written in plain UTF-8.
- Right: that name, or a note that some characters may be wrong.
- Got: the "è" is two replacement characters, with no such note.

### For the owner to decide

These follow README.md or NOTES.md, or may be deliberate, but each could hurt.

Words that are left out:
- `On 3 March 2004, Yes please Mom <mom@example.org> wrote:` loses the typed "Yes please".
- Of a Maildir's `cur/1` and `new/1`, one isn't read, even if they're different messages.
- With two To headers, `--family` leaves out a letter whose listed recipient is in the second.
- HTML mail loses its links' addresses and its lists' numbers, so "3. Yes" is just "Yes".
- `--out` replaces a manuscript that has been edited by hand, even with a list from `--people`.

Words under the wrong name:
- Ann quotes a diary under `On June 6, 1944 at 6:30 AM, Grandpa wrote:`, and goes on with her letter.
  All the rest of it, down to "Love, Ann", becomes Grandpa's letter of 1944.
- An answer that's typed into an unmarked copy as `>> Saturday, please.` becomes a rescued letter from
  "(unknown)", without its question. A sender's own `>50 people came` or `>:(` is rescued too.
- A lower-case "yes" and "no", between a lost letter's long lines with no full stops, are run into
  that letter as its own words. README.md's list of misplaced words doesn't have this case.
- An unmarked copy under `Mom <mom@example.org> wrote:`, with no date, is printed as the sender's own.
- So is a quoted line that begins `>From ` in an mbox file.
- A reply between an attribution and its `>` lines is rescued as the quoted writer's, if a sentence is
  above the attribution. "Thanks Joe <joe@example.org> wrote:" makes a letter from "Thanks Joe".
- A `+` also marks words that nobody typed in: a paragraph that only a lost letter's shorter copy has,
  part of a signature, and a quoted `Organization:` header with those under it.
- Bob's lost letter of 2009 isn't rescued if its one sentence, of eight words or more, is also in
  Mom's of 2004. The reply keeps his name and points to her letter.

Choosing:
- With `--family`, one quoted sentence from a clinic's message brings in all of it, private results
  included, as background.
- With `--min-words`, a "Thanks!" that a longer reply quotes is still printed. That's the open question
  in NOTES.md.

Smaller things:
- A letter goes to the end if its Date has no time, or if its introduction says 2130.
- An invisible mark of writing direction, such as U+200E, is printed as a replacement character.
- A Maildir is refused whole, with exit 1, if it has a link to a folder or a message outside it, or a
  folder with `cur` and no `new`.

## 7 January 2027, second review, at e0bf26f

The code is the same as above, so those bugs are still open, and the numbers here go on from them. All
of this was run through the built program.

**Tried:** answers from several people in one quotation, flowed mail, forwards and attachments,
postscripts, addresses with `--people` and `--family`, the order of letters, mailboxes that change
while they're read, pipes, and 20,000 messages that share a paragraph.

**Held up:** 1,200 mailboxes, each of 40 messages with random damage, caused no panic and no refusal.
An mbox file that's added to, or replaced by a rename, is still read whole. So is a Maildir whose files
move from `new` to `cur`. One that loses a file gives exit 1. A reply with 20,000 inline answers, and a
message with 20,000 recipients, each took under a second.

### Bugs, worst first

Each run exits with 0 and gives no warning. Mom is `Mom <mom@example.org>`, and likewise the others.

**12. Outlook Express's introduction isn't recognized in flowed mail.** That can be every reply that
someone sent.
- Input: Ann's reply has `Content-Type: text/plain; format=flowed`, and says "Thanks!" above these
  lines. The first ends in a space, as that program writes it.

      ----- Original Message -----
      From: "Mom" <mom@example.org>
      To: "Ann" <ann@example.org>
      Sent: Wednesday, March 03, 2004 10:00 AM
      Subject: Visit

- Right: what follows is Mom's letter of 3 March, as it is without `format=flowed`.
- Got: the headers are printed as Ann's own writing, and so is an unmarked copy of Mom's letter under
  them. A lost letter with `>` marks is rescued as "Undated", from "(unknown)".

**13. The second person to type "Yes" into a letter loses his answer.**
- Input: Mom's letter has the paragraphs `Ann, can you come to the reunion on Saturday?`, `Bob, can you
  drive your father to the hospital on Monday?` and `Love, Mom`. Ann replies "Mine is below.", with an
  unmarked copy under "Original Message" headers, and types the paragraph `Yes` under her question. Bob
  replies to Ann in the same way with "Added mine.", keeps her `Yes`, and types `Yes` under his question.
- Right: Bob's letter shows his question and `+ Yes` (rules 2 and 3).
- Got: his letter is just "Added mine." Nothing shows that the hospital question was answered.

**14. An mbox file that's compacted while it's read gives a scrambled manuscript.**
- Input: 30,000 messages of varied lengths, with no quotations. About a second into the run, the file
  is rewritten in place without its first 100, as a mail program does to clear deleted mail.
- Right: at least the 29,900 letters that were there all along, or else exit 1.
- Got, in three runs: 213 to 443 of those were missing, and 13,547 to 23,812 letters were "rescued
  from quotations". Two runs had no note of damage, and the other had one.

**15. A lost letter is taken for another, though its introduction tells them apart.** Unlike bug 4's,
these dates are certain.
- Input: on 3 March 2004, Mom writes `Happy birthday, Ann!` Ann's reply names that in In-Reply-To:

      Look what Bob sent.

      On Mar 1, 2004, Bob <bob@example.org> wrote:
      > Happy birthday, Ann!

- Right: Bob's letter is rescued (rule 4). It's under eight words, and both writer and day differ.
- Got: none is rescued, and Bob's line points to Mom's letter. With `On Mar 3, 2004, at 4:00 PM, Bob
  wrote:`, that line is dropped too.
- Also: Mom's "Hello" of 3 March is `Call me when you get this, any time of day.` Ann replies to a
  missing message, and quotes those words under Outlook's headers from Mom, with 4 March and
  `Subject: Dad had a stroke`. Her own subject is just "RE:". Nothing is rescued, and the stroke is
  printed nowhere.

**16. An answer that's a date becomes the date of the letter that asked.**
- Input: Ann's reply of 4 March 2004, whose original is lost:

      On June 5, 1971
      On Mar 3, 2004, Mom <mom@example.org> wrote:
      > When was Joe born?

- Right: Mom's letter is dated 3 March 2004 (rule 5), and Ann's keeps her answer (rule 2). README.md
  warns that a typed date can be left out, but not that it can replace the introduction's own.
- Got: "Letter 1 (RESCUED): Saturday, 5 June 1971", from "On Mar 3, 2004, Mom <mom@example.org>". Ann's
  letter has none of her words.

**17. A forward's To line is cut short if it's wrapped and is the last header,** as in Gmail.
- Input: Joe forwards this lost letter, and a family list has just Mom and Ann:

      ---------- Forwarded message ----------
      From: Mom <mom@example.org>
      Date: Wed, Mar 3, 2004 at 10:00 AM
      Subject: Visit
      To: Joe Smith <joe@example.org>, Carol Smith <carol@example.org>,
      Ann <ann@example.org>

      We sold the house.

- Right: `--family` chooses Mom's letter, as it does when the To is on one line (rule 10).
- Got: "0 letters." In the full manuscript, "Ann <ann@example.org>" is the letter's first paragraph.

**18. Choosing takes minutes if many lost letters share a footer,** as work mail with no inbox can.
- Input: 20,000 replies (11 MB), with `--years 2004`. Each quotes a different lost letter, which has 30
  words of its own, then a line that it quotes, and then the same paragraph: `This message is
  confidential and is meant only for the person to whom it is addressed.`
- Right: about the 2 seconds that the full manuscript takes.
- Got: 221 seconds. Half as many replies took about 45, and much the same with `--min-words 5`.

**19. News is taken out as a signature.** It's listed at the end, but belongs in its letter (rule 2).
- Input: three different letters that end with the paragraphs `Love, Mom` and
  `PS-Your father is in hospital.`
- Right: it stays. NOTES.md says that a postscript isn't a signature.
- Got: it's signature 1. So is the second paragraph of a postscript that begins `P.S. One more thing.`
- Also: three letters have `Now the best news`, then `Carol had her baby on Tuesday. It is a girl!`, and
  then each a different last paragraph. The baby is taken out of the middle of all three.
- Also: one reply has three inline answers, each a different sentence with `Call 555-123-4567` on its
  next line. The number is taken out of all three, though no other letter has it.

**20. An attachment is printed as the sender's own writing.**
- Input: Ann's "Here is the diary.", and a second text/plain part, `I landed in France today.`, with
  `Content-Disposition: inline; filename="diary.txt"`.
- Right: the note names diary.txt. NOTES.md says that attachments are named and not printed.
- Got: the diary is the next paragraph of Ann's letter, and nothing mentions a file.
- Also: Bob's message, attached as `message/global`, is run into the sender's letter without his name
  or date, and isn't rescued.

**21. HTML mail's numbers and words are run together.**
- Input: `Add 1<sup>1</sup>/<sub>2</sub> cups.`, or `Room 12</br>3 pm`, or
  `<address>Mom</address><address>Elm St</address>`.
- Right: they stay apart, as a mail program shows them.
- Got: "Add 11/2 cups.", "Room 123 pm" and "MomElm St".

**22. More of the usual introductions lose their date or writer,** as in bug 9.
- Input: "Thanks!", and then one of these above `> We sold the house.`, whose original is lost.
- Right: the rescued letter is from Mom, with the date if one is given.
- Got: it's "Undated" and from "(unknown)", and the line is printed as the reply's own, for
  `2009/3/14 Mom <mom@example.org>:`, `Mom wrote on 3/14/2004 10:00 AM:` and
  `Quoting Mom <mom@example.org>:`.
- Got: it's "Undated", with the date in its From line, for
  `on 3/14/2004 10:00 AM, Mom at mom@example.org wrote:`, and for an "On ..." line that begins with an
  invisible U+FEFF.

**23. A rewrapped word passes for an answer if the replier's clock is slow.**
- Input: Mom's letter is dated 10:10, and Ann's reply to it 10:05. It says "Lovely!" and quotes it all:

      > We drove out to the lake on Sunday, and the ice was still thick enough to
      walk
      > on, though your father would not try it.

- Right: Ann's letter is "Lovely!", as it is if Mom's is dated 10:00. The original shows that "walk"
  belongs to the quotation.
- Got: her letter keeps the first quoted line, and answers it with "walk".

**24. Some names and addresses in headings are misread.**
- Input: `From: Mom <mom@example.org> (by way of Joe <joe@example.org>)`, and a family list that calls
  her "Mother".
- Right: the words about Joe stay, as NOTES.md says of words after both a name and its address.
- Got: "From: Mother". "On Behalf Of Dad (Home)" goes in the same way.
- Also: with `To: ann@example.org joe@example.org`, only the last address is found, so `--family`
  leaves out Mom's letter to Ann. In the other order it's chosen, and Joe vanishes from its heading.

**25. An evening letter is put before that morning's.**
- Input: the Date headers `Wednesday, March 03, 2004 8:00 PM` and `Wednesday, March 03, 2004 9:00 AM`.
- Right: the morning's is first, since messages are sorted by the moment of sending.
- Got: the evening's is letter 1.

### For the owner to decide

Words that are left out, or that mislead:
- If the plain part only says "Your mail program does not support HTML.", that's printed as the letter.
  The real one, in the HTML part, is dropped with no note.
- Struck-out words read as if they stood: `Come on <strike>Saturday</strike> Sunday`. An emoji that's
  an image is dropped, even if it has alt text.
- If Mom sends a letter again the next day with "Friday" corrected to "Monday", and that one is lost,
  it isn't rescued. It's marked `+` in the reply, and `--min-words` can leave it out.
- If a lost letter's fullest copy has no introduction, it's "Undated" and from "(unknown)", even when a
  shorter copy gives both date and writer.
- Unsent drafts, and messages that a mail program has marked as deleted, are printed as letters.

Words under the wrong name:
- AOL's `<< We sold the house. >>` under "In a message dated ... writes:" is an unmarked quotation, so
  it runs to the end. If the original is lost, Ann's whole reply below it becomes Mom's letter.
- If two letters are pasted in a row under "Original Message" headers, the first is said to quote the
  second, even if the second is two years later.

Smaller things:
- A uuencoded photograph is printed whole: 5,000 lines for 225 KB.
- A recurring signature of 12 lines under its `--` stays in every letter. No page gives that limit.
- The Date header `2004-03-13 10:00:00 -0500` counts as uncertain, so the letter goes last.
- An mbox file can't be piped in, as from zcat. That gives exit 1.
