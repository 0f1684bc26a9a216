# Family Letters Untangled

Turns years of family email into a dated manuscript in plain text, with a source note under each
letter. Repeated quotations and recurring signatures are taken out, inline answers keep their
questions, and letters that survive only inside someone's reply are rescued.

## Running it

Building needs Python 3.11 or later and a C compiler.

    stet build
    tmp/main example/family.mbox
    tmp/main example/family.mbox --out tmp/letters.txt

Keep the folder tmp/main.foreign beside the program. Name as many mailboxes as you like, such as an
inbox and its sent mail. Each is an mbox file or a Maildir folder. The program exits with 1 if it
can't read one or save the manuscript, and with 2 for a wrong command line. Ten thousand messages
(66 MB of text) take about 12 seconds and 400 MB of memory.

## Reading the manuscript

| You see | It means |
|-|-|
| `Letter 3 (RESCUED)` | The letter was found only as a quotation. It may be only part of the original. |
| `Undated`, `Date uncertain ("3/4/05")` | The mail gives no date, or one that could be read in more than one way. |
| `> Do you want the piano?` | These are quoted lines that the letter answers. |
| `+ YES` | This was inside a quotation, but isn't in the quoted letter. Someone typed it in or changed it. |
| `[Quotation: see letter 2.]` | Quoted text was taken out here, and is printed there. |
| `Left out: signature 1` | The signature is listed once, at the end of the manuscript. |

NOTES.md has the finer rules.

## How sure it is

Python's mailbox and email modules read the mail, in a sandbox that can't write files or reach the
network. Everything else is in Stet.

**Proved**
- A quoted paragraph or a signature is marked for removal only if its words, in the same order, are
  in text that's marked for printing and can't be removed later (src/ledger.stet). The lines that
  introduce a quotation, such as "Ann wrote:", are the one exception.
- A paragraph that's taken to be the sender's own writing is never marked for removal.
- An answer between quoted paragraphs keeps all that's quoted, since the previous answer, from the
  letter just above it and from the letter that it replies to, apart from signatures
  (src/answers.stet). That holds even if the only quoted paragraph below it is a signature.
- An answer keeps a quoted signature just when it's right under that signature, and more quoted
  paragraphs follow.
- A date is read from an introduction only if its day, month and year stand together there, and have
  one reading (src/dates.stet). A rescued letter's heading has that date or none.

**Only tested**
- Decoding mail and its Date headers, splitting text into words and numbers, and telling writing,
  quotations, introductions, answers and signatures apart.
- Finding the letter that's quoted, deciding what to rescue, and putting letters in order.
- That the finished text has all that's marked for printing, with its labels and source notes.
  src/main.tests checks whole manuscripts on generated mailboxes, including answers beside quoted
  signatures, and test/twenty_years.py checks one of ten thousand letters.

**Checked at run time**
- The program can write only the file that `--out` names, and refuses if that's a mailbox or is
  inside one.
