$ untangle m.mbox --min-words 10
FAMILY LETTERS

2 letters, including 1 rescued from quotations.
Left out: 1 letter.

========================================================================
Letter 1 (RESCUED): Monday, 1 March 2004
From: Bob Hale <bob@example.org>

It's a girl!

[Source: rescued from a quotation in a message that's left out (m.mbox,
message 1). The original wasn't found, so this may be only part of it.
It was introduced as "On March 1, 2004, Bob Hale <bob@example.org>
wrote:".]

========================================================================
Letter 2: Friday, 5 March 2004
From: Margaret Hale <mom@example.org>
To: Ann Hale <ann@example.org>
Subject: House

We sold the house on Elm Street on Tuesday, to a young couple.

Do you want the piano, or should I offer it to the church?

Your father has been out in the garden all week.

[Source: m.mbox, message 2.]
