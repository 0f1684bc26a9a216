# Family Letters Untangled

Turns years of family email into a dated manuscript in plain text, with a source note under each
letter. Repeated quotations and recurring signatures are taken out, inline answers keep their
questions, and letters that survive only inside someone's reply are rescued.

## Running it

Building needs Python 3.11 or later and a C compiler.

    stet build
    tmp/main example/family.mbox
    tmp/main example/family.mbox --out tmp/letters.txt

**Close the mail program before a run.** If it compacts an mbox file that's being read, letters are
lost or scrambled, usually with no warning.

Keep the folder tmp/main.foreign beside the program. Name as many mailboxes as you like, such as an
inbox and its sent mail. Each is an mbox file or a Maildir folder, and can't be piped in. The program
exits with 1 if it can't read one or save the manuscript, and with 2 for a wrong command line. Ten
thousand messages (66 MB of text) take about 12 seconds and 400 MB of memory.

`--out` replaces an ordinary file only if it's empty or begins with "FAMILY LETTERS". So keep your
own edits to a manuscript under another name.

## Choosing the letters

Most of a mailbox is bills, newsletters and work. To print just the family's letters, first list
everyone in it:

    tmp/main example/family.mbox --people --out tmp/family.txt

Each address in a From, To or Cc gets a line, with any name that it last sent under:

    ann@example.org Ann Hale # 3 messages, 2004
    margaret@example.org Margaret Hale # 3 messages, 2004
    bob@example.org # 1 message, 2004

Delete the lines that aren't family, but keep your own addresses. Give each the name that you want in
headings, or none to leave it as the mail has it. Several addresses may share a name. Blank lines are
ignored, and so is the rest of a line from a word that begins with `#`.

    ann@example.org Ann
    margaret@example.org Mom
    bob@example.org Uncle Bob

Then make the manuscript, for all the years or just some:

    tmp/main example/family.mbox --family tmp/family.txt --years 2004-2006 --out tmp/letters.txt

- `--family` chooses a message if its sender is listed, and so is one of its To or Cc addresses, if
  it has any. Addresses match whole, ignoring case. A rescued letter is family mail if its message is,
  or if its own heading has a listed sender and a listed recipient.
- `--years 2004` or `--years 2004-2006` goes by the year in a letter's heading. A rescued letter with
  no certain date goes by its message, and a message with none belongs to every year.
- With both, a letter has to pass both. Neither can be used with `--people`.

The program exits with 1 if it can't read the list, or if a line doesn't begin with an address or
repeats one. `--out` won't replace a list that's already there.

Choosing has limits:
- People are known only by address. List every address that someone has used. Two people who share
  one get one name, and "Mom wrote:" with no address matches nobody.
- A letter that isn't chosen is still printed, as background, if a printed letter quotes it or relies
  on it for quoted words or the lines above an answer. That brings in whole letters, outsiders' too,
  and whole chains of replies. So read the background before you pass a manuscript on.

## Leaving out the one-line notes

    tmp/main example/family.mbox --min-words 20

This leaves out each message that has fewer than 20 words, such as "Thanks!" or "See you at six."
- It counts what the letter shows in the full manuscript: its own writing, with greeting and sign-off,
  and any paragraphs marked `+`. It doesn't count the heading, a recurring signature, attachments,
  quoted lines, their introductions, or the program's own marks and remarks.
- A word is anything between spaces or line breaks, so "mother-in-law" is one, and so is ":-)".
- A rescued letter is never too short, however short the message that it's rescued from.
- With `--family` or `--years`, a letter has to pass each option.
- A short note is still printed, as background, if a printed letter quotes it or relies on it.

The number is a whole one, 1 or more. The option can't be used with `--people`.

## Reading the manuscript

| You see | It means |
|-|-|
| `Letter 3 (RESCUED)` | The letter was found only as a quotation. It may be only part of the original. A shorter copy is printed too if only that one shows what an answer was to. |
| `Letter 2 (BACKGROUND)`, `(RESCUED, BACKGROUND)` | The letter wasn't chosen, but a printed letter quotes it or relies on it. |
| `Left out: 3 letters.` | That many were neither chosen nor needed as background. |
| `Undated`, `Date uncertain ("3/4/05")` | The mail gives no date, or one that could be read in more than one way. |
| `> Do you want the piano?` | These are quoted lines that the letter answers. |
| `+ YES` | This was inside a quotation, but isn't in the quoted letter. Someone typed it in or changed it. |
| `[Quotation: see letter 2.]` | Quoted text was taken out here, and is printed there. |
| `Left out: signature 1` | The signature is listed once, at the end of the manuscript. |

NOTES.md has the finer rules.

## Where words can be left out, garbled, misplaced or misdated

Mail doesn't always show who wrote what, and the program has known bugs. Before you quote someone in
these cases, look at the message that the source note names. A number in parentheses is a bug in
REVIEWS.md.

Words can be left out:
- If two files in one Maildir folder have the same name, such as `cur/1` and `new/1`, only one is
  read, with no warning. They're normally copies of one message.
- A word or two typed into the name in "On 3 March 2004, Mom <mom@example.org> wrote:" passes for
  part of a nickname, and goes with that line. So does a date that's typed before "Mom wrote:".
- An answer that's typed into an unmarked quotation can be dropped, or pass for the quoted writer's,
  if the quoted letter's own text has the same words (1). So can one of eight words or more that any
  letter has, or one that's typed in place of someone else's same answer.
- Nothing is read from an mbox file whose lines end in a carriage return alone (5).
- A lost letter isn't rescued if it's taken for another with the same words (15). If it's nearly the
  same, as a corrected one is, what differs is marked `+` in the reply.
- `--family` can miss a recipient who's in a second To header, in a forward's wrapped To line (17), or
  in a list with only spaces between its addresses. It also drops "(by way of Joe)" from a heading (24).
- HTML loses its links' addresses, its lists' numbers and any emoji that are images. All of it is
  dropped if there's a plain part, even one that only says "Your mail program does not support HTML".

Words can be garbled:
- A letter isn't decoded if a space follows its encoding's name (7). An attachment's name can lose its
  accents (11), and a mark of writing direction is printed as a replacement character.
- HTML can run words and numbers together, so that one and a half is "11/2" (21). Struck-out words read
  as if they stood.
- A uuencoded photograph is printed as text.

Words can be printed under the wrong name, or in the wrong letter:
- A reply typed between "On ..., Mom wrote:" and her `>` lines is taken for Mom's, if more than a
  greeting is above that line. So is one typed between "Original Message" headers and `>` lines.
- If `>` lines come right under "Original Message" headers, the answers between them are taken for
  the sender's, though they may belong to the quoted letter.
- AOL's brackets make a quotation only below "In a message dated ... writes:", from a line that begins
  with `<<` and a space to the matching one that ends with a space and `>>`. Any others are ordinary
  text: `<<hugs>>`, one with no partner, or a pair with no such introduction above it. So a reply under
  a quotation that's never closed is taken for the quoted writer's, and a pair with no introduction for
  the sender's own.
- Whatever is typed into a lost letter's copy that has no `>` marks is printed as part of that letter.
- Words that run into a lost letter's introduction, like the "Thanks" in "Thanks Mom
  <mom@example.org> wrote:", end up in the rescued letter's From line.
- Copies of a lost letter aren't merged. A paragraph that only a shorter copy has is printed in the
  reply that quotes it, marked `+`, unless that copy is rescued too.
- In an mbox file, a quoted line that begins ">From ", with no space after the mark, passes for the
  sender's own. So does a line quoted with ">>>" that happens to end in "<<<".
- A piece of a quoted signature, or a changed paragraph under one, is marked `+` as if someone had
  typed it there. So is an unusual quoted header, such as "Organization:".
- A long answer that's typed into part of an unmarked copy can be rescued as the asker's letter (3).
- An unmarked copy passes for the sender's own under Outlook's headers if their From line is wrapped
  (6), or under a "Mom wrote:" with no date. So does an inline text attachment (20).
- A sender's own words are rescued as someone else's if they're indented in some HTML (10), begin with
  `>`, or follow a line such as "On June 6, 1944 at 6:30 AM, Grandpa wrote:".
- A sign-off with no comma (8), or a postscript or news that recurs (19), can be moved to the signatures.
- A rewrapped word can pass for an answer if the replier's clock was slow (23). Short answers in lower
  case can be run into a lost letter's lines.
- Of two letters that are pasted in a row, the first is said to quote the second.
- Drafts, and messages that are marked as deleted, are printed like any other letter.

A letter can be misdated, or out of order:
- Some introductions aren't understood, so a lost letter has no date or writer (6, 9, 22). Nor has one
  whose fullest copy has no introduction.
- An answer such as "On June 5, 1971", right above an introduction, becomes the quoted letter's date (16).
- An uncertain date that isn't three numbers, such as "25 Dec 08", doesn't keep a lost letter from being
  taken for a similar one of another year.
- A mistyped year such as 2130 is believed. A message goes at the end if its Date has no time, or is
  like 2004-03-13. A Date's "8:00 PM" is sorted as if it were the morning (25).

## How sure it is

Python's mailbox and email modules read the mail, in a sandbox that can't write files or reach the
network. Everything else is in Stet.

**Proved**

The proofs begin once the mail has been read and divided into paragraphs, each with its writer. That
division is only tested, and it can be wrong. An answer that's mistaken for quoted text is treated as
quoted text, so it can be left out, or printed under the wrong name. REVIEWS.md has examples.

These hold for any run that finishes. src/rules.stet has the exact terms of those about letters.

*Which letters are printed*
- With no `--family`, `--years` or `--min-words`, every message that was read has a letter. So does
  every quotation that the program decides to rescue.
- With any of those, every letter that they choose is printed. Any other that's printed is labeled as
  background, and a chosen one never is.
- `--min-words N` chooses the rescued letters and those with at least N words, among the letters that
  pass the other two options. It counts a letter's own writing and its `+` paragraphs, as printed.

*What's in a letter*
- A letter has all its own writing apart from signatures, word for word, once and in order. What it
  quotes is marked, apart from introductions such as "Ann wrote:".
- A quoted paragraph or a signature is left out only if the same words, in the same order, are
  somewhere in this manuscript. That isn't proved of introductions.
- An answer between quoted paragraphs or signatures keeps the one just above it. Back to the previous
  answer or `+` paragraph, it also keeps all that's quoted from that letter and from the one that it
  replies to, apart from signatures. That isn't proved of an answer that's itself marked `+`.
- The finished text has every letter's number, label, paragraphs and notes, and every listed signature.

*Labels, dates and sources*
- A letter is labeled as rescued if it came from a quotation, and never otherwise.
- A message's letter has a date only if that passed a check against its own Date header.
- A rescued letter's date comes only from its introduction. The day, month and year have to stand
  together there, and have one reading.
- Every letter has a source note, with every place where its message, or the one quoting it, was found.

*Saving*
- The program saves only the file that `--out` names or links to, and only after the system has said
  that it isn't any of the mailboxes being read, or inside one.
- It replaces an ordinary file only if it found that file empty, or beginning with "FAMILY LETTERS".
  Another program could still change the file between that look and the save. /dev/stdout and
  /dev/stderr are written wherever the shell has sent them.

**Only tested**
- Finding every message in a mailbox, and decoding it. The scripts in test/ generate mbox files,
  Maildirs, trees of MIME parts, flowed replies and blockquotes for the real Python.
- Splitting text into words and numbers, counting a paragraph's words, and dividing text into
  paragraphs.
- Picking the date out of an introduction, and reading the names of months.
- That an introduction is left out only if it says no more than a heading does, apart from a
  nickname. The proofs would let any of them go, along with words that were mistaken for one.
- Telling writing, quotations, introductions and signatures apart, and so whose a paragraph is and
  which letter an introduction belongs to. src/jumbles.tests checks rules 1 to 6 of NOTES.md on
  generated jumbles of lines, and counts every copy of a sender's own.
- That AOL's brackets read as `>` marks do. src/brackets.tests generates nests of both.
- That a typed answer isn't taken for someone else's with the same words, which the proofs would allow.
  src/additions.tests generates conversations in which everyone says "Yes".
- That a date such as 12/25/08 tells two letters apart. src/identity.tests compares that with a search
  of five centuries.
- That the check of a Date header accepts whole dates and no others. src/archive.tests generates
  headers, and test/date_headers.py runs some 12,000 whole and partial ones through the real Python.
- That what's moved as a signature really recurs.
- Finding the letter that's quoted, deciding what to rescue, putting letters in order, and the letter
  and signature numbers in notes. src/correspondences.tests checks generated correspondences, and
  test/twenty_years.py checks ten thousand letters.
- That an answer in any copy of a lost letter is rescued under its lines. src/copies.tests generates
  sets of copies. The proofs cover only the copies that were chosen for rescue.
- That a quotation with no answer is left out, and what stays above a reply's last answer. The choice
  is proved in src/answers.stet, but not its effect on the finished letter.
- Which quoted paragraphs are marked `+`, and reading the number after `--min-words`.
- Finding addresses, listing people, reading a family list, putting its names in headings, and which
  letters `--family` and `--years` choose (testdata/manuscripts has whole examples).
- That choosing, by any of the three options, changes nothing in a letter's text but letter numbers.
  src/choosing.tests compares generated choices with the full manuscript.
- That the background has every letter that's quoted, the lines above a lost letter's answers, and
  nothing more, and that no other signatures are listed.
- That `--out` does write new files, earlier manuscripts, devices and pipes (test/saving.py).
- Printing a heading's date and its From, To and Subject lines, printing and wrapping the lines of a
  paragraph or a note, and the few calls that join the proved steps.

**Checked at run time**
- Python proposes each message's date, and it's dropped unless the Date header spells it out.
- The runtime denies a write to any file but the one that `--out` names.
