# Notes

## Open questions
- **Which lines does an inline answer answer?** A program can't tell, so the answer keeps all that's
  quoted from that letter since the answer before it. That repeats more than a person would.
- **Is "Love, Mom" a signature?** It's taken as part of the letter, however often it recurs.
- **Is "On Monday, Ann wrote:" quoted text?** It's taken as the mail program's label. It's left out
  with its quotation, since the heading of the letter that it names says the same.

## Rules that must always hold
1. Quoted text is removed only when the same words are printed elsewhere in the manuscript.
2. What someone wrote in their own message stays in their letter, apart from a recurring signature.
3. An answer written between quoted lines keeps the lines it answers.
4. A letter that survives only inside someone's reply is printed, and is labeled as rescued.
5. No date is invented.
6. Every letter has a source note that says where to find it in the mailbox.
7. The mailbox is never changed.
