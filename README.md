# Family Letters Untangled

This program turns years of family email into a dated manuscript in plain text, for someone who wants
to read it as letters or draw on it for a memoir. It takes out repeated quotations and recurring
signatures, but an answer that was written between quoted lines keeps its question. A *lost* letter,
which survives only inside someone's reply, is rescued and printed by itself. A note under each letter
says where it was found.

## Running it

To build it you need Stet, Python 3.11 or later and a C compiler. These commands build it and print
the manuscript of three sample messages:

    stet build
    tmp/main example/family.mbox

Here is the second of its four letters. Ann's answers have kept their questions, and the rest of what
she quoted is gone:

    Letter 2: Thursday, 4 March 2004
    From: Ann Hale <ann@example.org>
    To: Margaret Hale <margaret@example.org>
    Subject: Re: The old house

    On Wed, Mar 3, 2004 at 4:12 PM, Margaret Hale <margaret@example.org>
    wrote:

    > Do you want the piano? It has not been tuned
    > since you left.

    Yes, please, if Bob will lend us the truck.

    > And whatever became of Grandma's blue platter?

    Ask Bob. He knows what he did.

    [Source: example/family.mbox, message 2. Message-ID:
    <house-2@example.org>. It quotes letter 1.]

For your own mail, name as many mailboxes as you like, such as an inbox and its sent mail. Each is an
mbox file or a Maildir folder, and can't be piped in.

**Close the mail program before a run.** If it compacts an mbox file that's being read, letters are
lost or scrambled, usually with no warning.

To save the manuscript, add `--out`:

    tmp/main example/family.mbox --out tmp/letters.txt

That replaces an ordinary file only if it's empty or begins with "FAMILY LETTERS". So keep your own
edits to a manuscript under another name.

If you move the program, keep the folder tmp/main.foreign beside it. It exits with 1 if it can't read a
mailbox or save the manuscript, and with 2 for a wrong command line. Ten thousand messages (66 MB of
text) take 5 to 12 seconds, depending on the computer, and about 400 MB of memory.

## Choosing the letters

Most of a mailbox is bills, newsletters and work. To print just the family's letters, first list
everyone in it:

    tmp/main example/family.mbox --people --out tmp/family.txt

Each address in a From, To or Cc gets a line, with any name that it last sent under:

    ann@example.org Ann Hale # 3 messages, 2004
    margaret@example.org Margaret Hale # 3 messages, 2004
    bob@example.org # 1 message, 2004

Delete the lines that aren't family, but keep your own addresses. Give each the name that you want in
headings, or none to leave it as the mail has it. Several addresses may share a name. Blank lines are
ignored, and so is the rest of a line from a word that begins with `#`.

    ann@example.org Ann
    margaret@example.org Mom
    bob@example.org Uncle Bob

Then make the manuscript, for all the years or just some:

    tmp/main example/family.mbox --family tmp/family.txt --years 2004-2006 --out tmp/letters.txt

- `--family` chooses a message if its sender is listed, and so is one of its To or Cc addresses, if
  it has any. Addresses match whole, ignoring case. A rescued letter is family mail if its message is,
  or if its own heading has a listed sender and a listed recipient.
- `--years 2004` or `--years 2004-2006` goes by the year in a letter's heading. A rescued letter with
  no certain date goes by its message, and a message with none belongs to every year.
- With both, a letter has to pass both. Neither can be used with `--people`.

The program exits with 1 if it can't read the list, or if a line doesn't begin with an address or
repeats one. `--out` won't replace a list that's already there.

Choosing has limits:
- People are known only by address. List every address that someone has used. Two people who share
  one get one name, and "Mom wrote:" with no address matches nobody.
- A letter that isn't chosen is still printed, as background, if a printed letter quotes it or relies
  on it for quoted words or the lines above an answer. That brings in whole letters, outsiders' too,
  and whole chains of replies. So read the background before you pass a manuscript on.
- Choosing, here or by `--min-words`, can take minutes if thousands of lost letters share a footer, as
  they may in work mail.

## Leaving out the one-line notes

    tmp/main example/family.mbox --min-words 20

This leaves out each message that has fewer than 20 words, such as "Thanks!" or "See you at six."
- It counts what the letter shows in the full manuscript: its own writing, with greeting and sign-off,
  and any paragraphs marked `+`. It doesn't count the heading, a recurring signature, attachments,
  quoted lines, their introductions, or the program's own marks and remarks.
- A word is anything between spaces or line breaks, so "mother-in-law" is one, and so is ":-)".
- A rescued letter is never too short, however short the message that it's rescued from.
- With `--family` or `--years`, a letter has to pass each option.
- A short note is still printed, as background, if a printed letter quotes it or relies on it.

The number is a whole one, 1 or more. The option can't be used with `--people`.

## Reading the manuscript

| You see | It means |
|-|-|
| `Letter 3 (RESCUED)` | The letter was found only as a quotation. It may be only part of the original. A shorter copy is printed too if only that one shows what an answer was to. |
| `Letter 2 (BACKGROUND)`, `(RESCUED, BACKGROUND)` | The letter wasn't chosen, but a printed letter quotes it or relies on it. |
| `Left out: 3 letters.` | That many were neither chosen nor needed as background. |
| `Undated`, `Date uncertain ("3/4/05")` | The mail gives no date, or one that could be read in more than one way. |
| `> Do you want the piano?` | These are quoted lines that the letter answers. |
| `+ YES` | This was inside a quotation, but isn't in the quoted letter. Someone typed it in or changed it. |
| `[Quotation: see letter 2.]` | Quoted text was taken out here, and is printed there. |
| `Left out: signature 1` | The signature is listed once, at the end of the manuscript. |

NOTES.md has the finer rules.

## Where words can be left out, garbled, misplaced or misdated

Mail doesn't always show who wrote what, and the program has known bugs. Before you quote someone in
these cases, look at the message that the source note names. The likeliest come first. An
*introduction* is what a mail program puts above a quotation, such as "On ..., Mom wrote:" or Outlook's
headers, and an *unmarked* quotation is one with no `>` marks.

**Answers typed into quotations**
- An answer in an unmarked quotation is printed as the quoted writer's if that letter is lost, and a
  long one can be even if it isn't. It can be dropped, or pass for theirs, if their letter has the same
  words, if it has eight or more that any letter has, or if it replaces someone else's same answer.
- A reply above Mom's `>` lines is taken for hers if it's under "Original Message" headers, or under an
  "On ..., Mom wrote:" that follows more than a greeting. If `>` lines come right under those headers,
  the answers between them are taken for the sender's, though they may be Mom's.
- A `+` can mark words that nobody typed in: a paragraph that only a lost letter's shorter copy has, a
  piece of a signature or a changed paragraph under one, or a header such as "Organization:".
- Short answers in lower case can be run into a lost letter's lines. A rewrapped word can pass for an
  answer if the replier's clock was slow.

**Formatting, drafts and endings**
- HTML loses its links' addresses, its lists' numbers and any emoji that are images. Struck-out words
  read as if they stood, and words can run together, so that one and a half is "11/2". All of it is
  dropped if there's a plain part, even "Your mail program does not support HTML".
- Drafts, and messages that are marked as deleted, are printed like any other letter.
- A sign-off with no comma, or a postscript or news that recurs, can be moved to the signatures.

**Who wrote it, and when**
- A lost letter has no date or writer if its fullest copy's introduction is missing or isn't understood.
- Someone else's words pass for the sender's if they're unmarked and follow a "Mom wrote:" with no date,
  or Outlook's headers with a wrapped From line. So do an inline text attachment, a line that begins
  ">From " in an mbox file, and a line quoted with ">>>" that ends in "<<<".
- The sender's words are rescued as someone else's if they begin with `>`, are indented in some HTML, or
  follow a line such as "On June 6, 1944 at 6:30 AM, Grandpa wrote:".
- AOL's `<< quotation >>` passes for the sender's own unless it's below "In a message dated ... writes:".
  If it's never closed, the reply under it is taken for the quoted writer's.
- Words that are typed beside an introduction can join it. "Thanks Mom <mom@example.org> wrote:" makes a
  lost letter from "Thanks Mom", and an answer such as "On June 5, 1971" just above one becomes the
  letter's date. A word or two in the name, or a date before "Mom wrote:", can be left out with that line.
- A lost letter isn't rescued if it's taken for another with the same words, or nearly the same, as a
  corrected one has. What differs is marked `+` in the reply. An uncertain date such as "25 Dec 08"
  doesn't prevent that, even if the other letter is from another year.
- A message goes at the end if its Date has no time, or is like 2004-03-13. A Date's "8:00 PM" is sorted
  as the morning, and a mistyped year such as 2130 is believed.
- Of two letters that are pasted in a row, the first is said to quote the second.

**Unusual mail**
- `--family` can miss a recipient who's in a forward's wrapped To line, a second To header, or a list
  with only spaces between its addresses. It also drops "(by way of Joe)" from a heading.
- A uuencoded photograph is printed as text, and a letter isn't decoded if a space follows its encoding's
  name. An attachment's name can lose its accents, and a mark of writing direction is printed as "�".
- If two files in one Maildir folder have the same name, such as `cur/1` and `new/1`, only one is read.
- Nothing is read from an mbox file whose lines end in a carriage return alone.

## How sure it is

Python's mailbox and email modules read the mail, in a sandbox that can't write files or reach the
network. Everything else is in Stet, whose compiler can prove that a rule holds for every input.

**What's proved**

The proofs about letters begin once the mail has been divided into paragraphs, each with its writer. So
they don't protect an answer that was mistaken for quoted text. In any run that finishes:
- Every message that was read has a letter, and so does every quotation that the program decides to
  rescue. If you choose letters, each chosen one is printed, and just the other printed ones are labeled
  as background. `--min-words` counts a letter's own and `+` paragraphs as they're printed, and never
  rejects a rescued letter.
- A letter has all its own writing apart from signatures, word for word, once and in order. What it
  quotes is marked, apart from introductions.
- A quoted paragraph or a signature is left out only if the same words are in this manuscript.
- An answer between quoted paragraphs or signatures keeps the one just above it. Back to the previous
  answer or `+` paragraph, it keeps the rest of that letter's quoted writing too, and that of the letter
  that it replies to. That isn't proved of an answer that's itself marked `+`.
- A letter is labeled as rescued just if it came from a quotation. Its date then comes only from a day,
  month and year that stand together in its introduction and have one reading. Any other letter's date
  is checked against its own Date header on every run, and is dropped if it fails.
- Every letter's note gives every place where its message was found, and every letter and listed
  signature is in the finished text.
- Only the file that `--out` names is saved, and only after the system has said that it isn't a mailbox
  being read, or inside one. An ordinary file is replaced only if it was found to be empty or to begin
  with "FAMILY LETTERS", though another program could change it after that look. /dev/stdout and
  /dev/stderr are written wherever the shell has sent them.

**What's only tested**

The rest is tested on examples and on generated mail, including ten thousand messages at once:
- Finding and decoding every message, reading addresses, family lists and options, and `--people`.
- Splitting and counting words, picking out dates, and checking a Date header correctly.
- Telling writing, quotations, introductions, signatures and `+` paragraphs apart, and so whose each
  paragraph is. That includes telling one person's "Yes" from another's.
- Leaving out an introduction only if it says no more than a heading does, apart from a nickname.
- Leaving out a quotation that has no answer, and what stays above a reply's last answer.
- Finding the letter that's quoted, and deciding what to rescue, so that an answer in any copy of a lost
  letter is printed under its lines.
- Which letters `--family` and `--years` choose, that the background has all that it should and no
  more, and that choosing changes nothing in a letter's text but letter numbers.
- Ordering and numbering the letters, printing and wrapping their lines, and writing the file. The few
  calls that join the proved steps are only tested too.

## Working on it

`stet prove --thorough` checks the proofs, and `stet test --thorough --scripts` runs all the tests.
NOTES.md has the rules, and src/rules.stet states those about letters for the proofs. In src/, mail goes
through these stages:

| Stage | Where to start | What it uses |
|-|-|-|
| Read the messages | mailboxes.py, archive.stet | plain_text.py |
| Find who wrote each paragraph | transcription.stet | transcript, layouts, introductions, signatures |
| Match or rescue each quotation | edition.stet, matching.stet | sources, identity, copies |
| Take out what's repeated | removal.stet | ledger, additions |
| Choose and order the letters | letters.stet | choice, lengths, background, chronology |
| Lay them out and print them | bodies.stet, manuscript.stet | selection, answers |

A module's tests are beside it, and samples.tests has the helpers that they share. The files
correspondences.tests, jumbles.tests, choosing.tests and quoted_signatures.tests check the rules on
finished manuscripts. The scripts in test/ run the built program, and test/manuscripts.sh says how to
add a whole manuscript as a case.
