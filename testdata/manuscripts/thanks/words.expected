$ untangle m.mbox --min-words 5
FAMILY LETTERS

2 letters.
Left out: 2 letters.

========================================================================
Letter 1: Monday, 1 March 2004
From: Margaret Hale <mom@example.org>
To: Ann Hale <ann@example.org>
Subject: House

We sold the house on Elm Street on Tuesday, to a young couple.

Do you want the piano, or should I offer it to the church?

Your father has been out in the garden all week.

[Source: m.mbox, message 2.]

========================================================================
Letter 2: Wednesday, 3 March 2004
From: Ann Hale <ann@example.org>
To: Margaret Hale <mom@example.org>
Subject: Re: House

I can hardly believe it. We were all so happy in that house.

[Source: m.mbox, message 4. It quotes letter 1.]
