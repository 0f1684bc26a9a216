$ untangle m.mbox --min-words 1
FAMILY LETTERS

1 letter.
Left out: 0 letters.

========================================================================
Letter 1: Monday, 1 March 2004
From: Margaret Hale <mom@example.org>
To: Ann Hale <ann@example.org>
Subject: House

We sold the house on Elm Street on Tuesday, to a young couple.

Do you want the piano, or should I offer it to the church?

Your father has been out in the garden all week.

[Source: m.mbox, message 1.]
