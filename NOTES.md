# Notes

## Open questions
None.

## Rules that must always hold
1. Quoted text is removed only when the same words are printed elsewhere in this same manuscript.
2. Every message in a mailbox has its letter. What someone wrote in their own message stays in their
   letter, under their name, apart from a recurring signature.
3. An answer written between quoted lines keeps the lines it answers in the finished manuscript,
   whether or not any of those lines is a recurring signature, and whoever else has used its words.
4. A letter that survives only inside someone's reply is printed, and is labeled as rescued.
5. No date is invented.
6. Every letter has a source note that says where to find it in the mailbox.
7. The mailbox is never changed.
8. Saving never replaces an ordinary file, unless it's empty or an earlier manuscript.
9. If any copy of a lost letter shows an answer between quoted lines, a rescued letter shows that
   answer under its lines.
10. A letter is chosen if it passes whichever of `--family`, `--years` and `--min-words` are given, and
    a rescued one always passes `--min-words`. Every chosen letter is printed, and any other printed
    letter is labeled as background. Rules 2, 3, 4 and 9 don't ask for a letter that's neither.
11. Choosing never changes a letter's text. Apart from letter numbers, it reads as in the full
    manuscript.

## Other rules
These are the ones that SPEC.md and README.md don't give.

**Mail**
- A message that's in several places, with the same headers and text, is printed once. Line endings
  and blank lines at its end don't count.
- A Maildir is read with all the folders of mail inside it, at any depth. It's refused if it links to
  a folder or a message outside itself, or has a folder with `cur` and no `new`.
- In an mbox file, a line that begins with "From " starts a message only if it's a sender and a date,
  or is some other envelope line above a message's headers. Escaped envelope lines right under it, such
  as ">From ann@example.org ...", are ignored. Anywhere else ">From there" is read as "From there".
- Only a message's first From, To and Cc headers are read.
- Plain text is preferred to HTML and enriched text. Attachments are named and not printed, but an
  attached message is treated as forwarded.
- Flowed lines are joined, apart from a banner such as "Original Message" or "Forwarded message". It
  keeps its own line, and each header under it begins one, whichever lines end in a space.
- A message that's damaged or can't be decoded is still printed, and its note says so.
- Lines of over 80 characters are wrapped, and control characters are replaced.

**People**
- An address has one `@`, with something on each side, and no spaces, brackets, double quotation
  marks, commas, colons or semicolons. If a name looks like one, the address is the one in `<>` or `[]`.
- In "ann@example.org (Ann Hale)", the words in parentheses are the name.
- A family list's name replaces an address and the name beside it, in headings only. Words after both,
  such as "On Behalf Of Dad", stay. So does "Hale" in "Hale, Bob <bob@example.org>", which may be another
  recipient, unless it's in a From line, an encoded name or a list with semicolons between addresses.
- `--people` counts a message once for an address, however often it has it or is kept. The name is
  from the last message, in the manuscript's order, in which that sender gave one.
- A family list is UTF-8, with or without a byte-order mark. One with no addresses chooses nothing.

**Choosing**
- A year in `--years` is exactly four digits, and the number in `--min-words` is digits alone.
- For `--min-words`, a tab, a no-break space and a zero-width one are spaces. An ending that doesn't
  recur counts as writing, and so does an "Ann wrote:" that ends a message. Words that are taken for
  part of an introduction, as in "Thanks Mom wrote:", don't count even where it's printed.
- An introduction that was left out as a repetition brings in, as background, the first letter that has
  it, unless a printed letter has it too.

**Dates**
- A message's date is the day in its own Date header, which is uncertain unless it gives a day, a month,
  a year and a time. A two-digit year counts only if it comes before the time, and 69 to 99 are in the
  1900s. Messages are sorted by the moment of sending, and those with no certain date go last.
- A rescued letter's date needs a four-digit year, and a number just before a month's name is its day,
  so "3 Mar 04 2130" is uncertain. With no certain date, the letter goes just before the first one that
  quotes it.
- An uncertain date of three numbers, such as 12/25/08, tells two letters apart if no reading of it is
  within a day of any reading of the other's date. The numbers are read in any order, with a year of
  four digits, or of two in any century. A date with no reading, like 13/14/2004 or "March 3", tells
  nothing apart.

**What's a quotation**
- A quotation is marked by `>`, by HTML's blockquote, by AOL's brackets, or by a mail program's English
  introduction, under which unmarked lines run to the end of the message. Anything else is the sender's
  own writing, as is a blockquote whose left border is turned off.
- AOL's brackets run from a line that begins with `<<` and a space to the matching one that ends with a
  space and `>>`, and one line may open or close several. They count below AOL's introduction, in its
  own letter and those that it quotes. Any others, such as `<<hugs>>`, are ordinary text. A line with
  fewer `>` marks than the one with the `<<` is an answer, and doesn't close the pair unless it could be
  overflow from above.
- If a line ends with three or more `<`, and at least that many `>` stand together just before its
  words, the last that many are writing, as in ">>> BRING A DISH <<<". Any others are marks.
- A line that lost its `>` in rewrapping rejoins its quotation if the original shows that it
  belongs. With no original, it does only if that happens in mid-sentence twice in the message.
- If a letter opens with "On ..., Ann wrote:", and marked lines come before any other introduction,
  those are the quotation, and what's typed above them is the letter's own. The attribution may be under
  a greeting, which is one line of up to five words that ends in a comma. Under any other introduction,
  unmarked lines above marked ones are the quoted letter's.
- An attribution inside the marks, as an iPhone writes it, reads as if it were above them. It has to
  give a time, or a date and an address, and be the first line of a quotation that has no other
  introduction. If the next marked line is deeper and isn't another such attribution, it's the quoted
  letter's own.

**Introductions**
- A line isn't an introduction if a sentence runs into its name, as in "Not me. Ann wrote:". A full stop
  doesn't end a sentence there if it's inside a name's quotation marks, or belongs to a title, an
  initial, or Wm., Chas., Geo., Jas., Robt. or Thos.
- One that's wrapped needs a time or a comma in its first line, and a year if its last line is an
  introduction by itself.
- An introduction isn't quoted text, and is left out with its quotation. It stays if quoted lines stay
  under it, if it has no letter under it, or if it gives a writer, a word of a name or a date that the
  matching letter doesn't.
- A nickname doesn't make it stay. That's a name of one word, such as "Dad", in a reply to that very
  message. Or it's a name of up to three words that's followed only by the matching letter's address,
  and comes right after "From:", two or more opening dashes, or a date that has a year or ends in a comma.

**Matching and rescuing**
- Words are the same only if their case and punctuation are. Spacing, stray `>` marks and the style
  of quotation marks don't count. A paragraph is removed whole or not at all.
- A quotation of under eight words, or an altered one, has to be from the same conversation, with
  nothing to say that the writer or the day differs. Otherwise it's rescued.
- A longer quotation is an altered copy of a note of three to seven words only if it begins with that
  note, or is in a reply to that very message.
- A lost letter is rescued from its fullest copy: the one with the most words of its own, and then with
  the most answers under their lines. A shorter copy is rescued too if it would keep lines above an
  answer, not counting `+` paragraphs, and no rescued copy keeps them in the stretch above that answer.
  Copies are never merged, and of those with the same day, or none, the fuller is printed first.
- The fullest copy brings in all its shorter rescued copies as background, whoever's message they're
  from. Any other copy brings in those that keep lines above one of its answers, where it doesn't print
  them itself. If the two were rescued as different letters, that takes an answer of eight words or more.

**Answers**
- An answer keeps all that's quoted from the letter above it, back to the previous answer. But a reply
  that's all under a whole letter of 25 words or more keeps only that letter's questions.
- A paragraph marked `+` counts as an answer, unless it's where a quotation resumes under an answer.
  There it counts as quoted lines.
- A typed paragraph isn't marked `+` again when it's only quoted again: when the message that's quoted or
  replied to has it under the same lines, as many times. If neither is in the mailbox with a copy of that
  letter, any earlier message will do. The lines above may be cut back to a greeting or to nothing, or
  its question may be changed or cut short if the same lines follow. Under any others it's a new answer.
- A paragraph of under eight words isn't taken for a later one of the quoted letter, if the quotation
  goes straight on and only then comes to the question that the later one is under.

**Signatures**
- An ending is a signature if two letters have it and it begins with `--`, a rule or "Sent from my",
  or if three have it and it's an address block or follows the sign-off.
- A letter that's sent again doesn't count as another of those. Nor does a quotation, if all that it has
  above the ending is in one that's counted, or if it ends alike or shares a paragraph of eight words
  with one.
- However often they recur, these stay in the letter: a sign-off such as "Love, Mom", a postscript, a
  paragraph with 12 or more lines under its `--`, and an address block that follows a colon or is given
  as a whole letter or answer.
- A quoted signature counts as quoted lines, and a changed paragraph under it is an answer to it. It
  stays whole, with its `>` marks, when an answer is right under it and more quoted lines follow, and is
  otherwise left out with no mark. Either way it's listed once at the end, and the reply's source note
  doesn't mention it.
- A footer that begins with `--` or a rule isn't an answer, if it's under the last quoted line or
  among the signatures that end a quotation.
