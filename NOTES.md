# Notes

## Open questions
None.

## Rules that must always hold
1. Quoted text is removed only when the same words are printed elsewhere in this same manuscript.
2. Every message in a mailbox has its letter. What someone wrote in their own message stays in their
   letter, under their name, apart from a recurring signature.
3. An answer written between quoted lines keeps the lines it answers in the finished manuscript,
   whether or not any of those lines is a recurring signature, and whoever else has used its words.
4. A letter that survives only inside someone's reply is printed, and is labeled as rescued.
5. No date is invented.
6. Every letter has a source note that says where to find it in the mailbox.
7. The mailbox is never changed.
8. Saving never replaces an ordinary file, unless it's empty or an earlier manuscript.
9. If any copy of a lost letter shows an answer between quoted lines, a rescued letter shows that
   answer under its lines.
10. Every chosen letter is printed, and any other printed letter is labeled as background. With
    none of `--family`, `--years` and `--min-words`, every letter is chosen. Rules 2, 3, 4 and 9 don't
    ask for a letter that's neither chosen nor background.
11. Choosing never changes a letter's text. Apart from letter numbers, it reads as in the full
    manuscript.
12. A letter that's long enough for `--min-words` or is rescued, and that passes the other options,
    is chosen.

## Other rules
**Mail**
- A message that's in several places, with the same headers and text, is printed once. Line endings
  and blank lines at its end don't count.
- A Maildir is read with all the folders of mail inside it, at any depth. It's refused if it links to
  a folder or a message outside itself, or has a folder with `cur` and no `new`.
- An mbox file can't be piped in.
- In an mbox file, a line that begins with "From " starts a message only if it's a sender and a date,
  or is some other envelope line above a message's headers. Otherwise it's part of the letter.
- More envelope lines right under the first, escaped as ">From ann@example.org ...", are ignored.
- In an mbox file, ">From there" is an escaped "From there", and not a quoted line.
- Of two files with one name in a Maildir folder, such as `cur/1` and `new/1`, only one is read.
- Plain text is preferred to HTML and enriched text. Attachments are named and not printed, but an
  attached message is treated as forwarded.
- Flowed lines are joined, apart from a banner such as "Original Message" or "Forwarded message". It
  keeps its own line, and each header under it begins one, whichever lines end in a space.
- A message that's damaged or can't be decoded is still printed, and its note says so.
- Lines of over 80 characters are wrapped, and control characters are replaced.

**Saving**
- A file is an earlier manuscript if it begins with "FAMILY LETTERS", even if it has been edited.
- /dev/stdout and /dev/stderr count as devices, even if the shell has sent them to an ordinary file.
- A list of people isn't a manuscript, so `--people --out` doesn't replace an earlier list.

**People**
- An address has one `@`, with something on each side, and no spaces, brackets, double quotation
  marks, commas, colons or semicolons. So "Ann Hale" and "undisclosed-recipients:;" have none.
- If a name looks like an address, the one in `<>` or `[]` after it is the address.
- In "ann@example.org (Ann Hale)", the words in parentheses are the name.
- Words after both a name and its address, such as "On Behalf Of Dad", stay in the heading.
- In "Hale, Bob <bob@example.org>", "Hale" is part of the name in a From line, in a name that the
  message's header encodes, and in a list with semicolons between its addresses. Anywhere else it may
  be another recipient, so it stays in the heading.
- If a message has two To headers, or two From or Cc, only the first is read.
- `--people` counts a message once for an address, however often it has it or is kept. The name is
  from the last message, in the manuscript's order, in which that sender gave one.
- A family list is UTF-8, with or without a byte-order mark. One with no addresses chooses nothing.

**Choosing**
- A year in `--years` has exactly four digits.
- The number in `--min-words` is written in digits alone, with no sign or commas.
- For `--min-words`, a tab, a no-break space and a zero-width one are spaces. An ending that doesn't
  recur isn't a signature, so it's printed in the letter, and its words count. So do those of an
  "Ann wrote:" that ends a message, since it introduces nothing. Words that are taken for part of an
  introduction, as in "Thanks Mom wrote:", don't count even where it's printed.
- A list's names don't reach source notes, or introductions that stay in a letter.
- A lost letter's fullest copy brings in its shorter rescued copies as background, even those that no
  printed letter quotes, or that come from an outsider's message. Any other copy brings in those that
  keep lines above one of its answers, where it doesn't print them itself. If the two were rescued as
  different letters, that takes an answer of eight words or more.
- An introduction that was left out as a repetition brings in the first letter that has it, unless a
  printed letter has it too.

**Dates**
- A message's date is the day in its own Date header, which has to give a day, a month, a year and a
  time. A two-digit year counts only if it comes before the time, and 69 to 99 are in the 1900s.
- A Date header with no time, such as "3 Mar 2004", is shown as written, and counts as uncertain.
- A year isn't doubted for being unlikely, so "On March 3 2130" is in 2130 even in a reply from 2004.
- Messages are sorted by the moment of sending, and undated ones go last.
- A rescued letter's date needs a four-digit year. With none, the letter goes just before the first
  one that quotes it, and its heading shows whatever was written.
- A number just before a month's name is its day, so "3 Mar 04 2130" isn't read as 4 March 2130.
- An uncertain date of three numbers, such as 12/25/08, says that the day differs if no reading of it
  is within a day of any reading of the other letter's date. It then counts as a certain date that
  differs does, but its letter is still headed, placed and chosen as one with an uncertain date.
- Those readings are in any order, and a two-digit year is in any century. A year has two digits or
  four. If either date has no reading, like 13/14/2004 or "March 3", nothing says that the day differs.

**Quotations**
- A quotation is marked by `>`, by HTML's blockquote, by AOL's brackets, or by a mail program's English
  introduction. Anything else is the sender's own writing, as is a blockquote whose left border is
  turned off.
- AOL's introduction makes brackets count in its own letter and in those that it quotes, but not in a
  letter that quotes it. One line may open or close several pairs.
- A line with fewer `>` marks than the one with the `<<` is an answer. It isn't enclosed, and doesn't
  close the pair unless it could be the overflow of the line above.
- If a line ends with three or more `<`, and at least that many `>` stand together just before its
  words, the last that many are writing, as in ">>> BRING A DISH <<<". Any others are marks.
- A quotation with no `>` runs to the end of the message, so whatever is typed into a lost letter's
  unmarked copy is printed as part of that letter.
- If a letter opens with "On ..., Ann wrote:", and marked lines come before any other introduction,
  those are the quotation. What's typed above them is the letter's own. An attribution still opens
  its letter under a greeting, which is one line of up to five words that ends in a comma.
- Under any other introduction, unmarked lines above marked ones are the quoted letter's. If marked
  lines come right under "Original Message" headers, unmarked ones after them are the sender's.
- An attribution inside the marks, as an iPhone writes it, reads as if it were above them. It has to
  give a time, or a date and an address, and be the first line of a quotation that has no other
  introduction. If the next marked line is deeper and isn't another such attribution, it's the quoted
  letter's own.
- Words are the same only if their case and punctuation are. Spacing, stray `>` marks and the style
  of quotation marks don't count. A paragraph is removed whole or not at all.
- A quotation of under eight words, or an altered one, has to be from the same conversation, with
  nothing to say that the writer or the day differs. Otherwise it's rescued.
- A longer quotation is an altered copy of a note of three to seven words only if it begins with that
  note, or is in a reply to that very message.
- The fullest copy of a lost letter is the one that's rescued: the one with the most words of its
  own, and then with the most answers under their lines.
- Copies are never merged. A shorter one is rescued too, as its own letter, if it would keep lines
  above an answer, and no rescued copy keeps them in the stretch above that answer. Only the lost
  letter's own writing counts as an answer here, since anyone may have typed a `+` paragraph.
- Rescued copies that have the same day, or none, are printed with the fuller first.
- Otherwise a paragraph that only a shorter copy has is printed in that reply, and marked `+`.
- An answer keeps the whole quoted stretch above it: all that's quoted from that letter since the
  answer before it.
- A paragraph marked `+` counts as an answer, unless it's where a quotation resumes under an answer.
  There it counts as quoted lines.
- A paragraph that was typed into a letter isn't marked `+` again when it's only quoted again: when
  the message that's quoted or replied to has it under the same lines, as many times. If neither is in
  the mailbox with a copy of that letter, any earlier message will do.
- It's also only quoted again if at most a greeting is left above it. So it is if the same lines
  follow it, and its question was changed or cut short. Under any other lines it's a new answer.
- A paragraph of under eight words isn't taken for a later one of the quoted letter, if the quotation
  goes straight on and only then comes to the question that the later one is under.
- An introduction such as "On Monday, Ann wrote:" is the mail program's label, and isn't quoted text.
  It's left out with its quotation.
- A line isn't an introduction if a sentence runs into its name, as in "Not me. Ann wrote:". It's
  printed as writing. One that's wrapped needs a time or a comma in its first line, and a year if
  its last line is an introduction by itself.
- A full stop doesn't end a sentence there if it's inside a name's quotation marks, or belongs to a
  title, an initial, or Wm., Chas., Geo., Jas., Robt. or Thos.
- Any other words that run into a lost letter's introduction, as in "Thanks Mom <mom@example.org>
  wrote:", are taken for part of the name, and go in the rescued letter's heading.
- An introduction stays if quoted lines stay under it, if it has no letter under it, or if it gives
  a writer, a word of a name or a date that the matching letter doesn't. In a reply to that very
  message, a name of one word such as "Dad" doesn't count.
- Nor does a name of up to three words count, if it comes right after the date, two or more opening
  dashes or "From:", and is followed only by the address of the matching letter's sender. That date
  has to have a year or end in a comma, so "At 10:30 tonight Mom <mom@example.org> wrote:" stays.
- A reply that's all under a whole letter of 25 words or more keeps only that letter's questions.
- A line that lost its `>` in rewrapping rejoins its quotation if the original shows that it
  belongs. With no original, it does only if that happens in mid-sentence twice in the message.

**Signatures**
- An ending is a signature if two letters have it and it begins with `--`, a rule or "Sent from my",
  or if three have it and it's an address block or follows the sign-off. A postscript isn't one.
- A paragraph that begins with `--` stays in its letter if it has 12 or more lines under that.
- A quotation doesn't count as another of those letters, if all that it has above the ending is in
  one that's counted, or if it ends alike or shares a paragraph of eight words with one. Nor does a
  letter that's sent again.
- An address block stays whole if it follows a colon, or if it's a signature that someone gives as a
  whole letter or answer.
- A sign-off such as "Love, Mom" is part of the letter, however often it recurs.
- A quoted signature counts as quoted lines, so an answer with only a signature below it is between
  quoted lines.
- A quoted signature stays, with its `>` marks and all its paragraphs, when an answer is right under
  it and more quoted lines follow. Anywhere else it's left out, with no mark. Either way it's listed
  once at the end, and the reply's source note doesn't mention it.
- A changed paragraph under a quoted signature is an answer to it.
- A piece of a quoted signature that doesn't look like a signature by itself is printed, and marked
  `+`.
- A footer that begins with `--` or a rule isn't an answer, if it's under the last quoted line or
  among the signatures that end a quotation.
