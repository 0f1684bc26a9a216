$ untangle m.mbox --min-words 6
FAMILY LETTERS

2 letters.
Left out: 1 letter.

========================================================================
Letter 1: Monday, 1 March 2004
From: Margaret Hale <mom@example.org>
To: Ann Hale <ann@example.org>
Subject: House

We sold the house on Elm Street on Tuesday, to a young couple.

Do you want the piano, or should I offer it to the church?

Your father has been out in the garden all week.

[Source: m.mbox, message 1.]

========================================================================
Letter 2: Wednesday, 3 March 2004
From: Ann Hale <ann@example.org>
To: Margaret Hale <mom@example.org>
Subject: Re: House

See below.

On March 1, 2004, Margaret Hale <mom@example.org> wrote:

> We sold the house on Elm Street on Tuesday, to a young couple.

> Do you want the piano, or should I offer it to the church?

+ KEEP IT FOR ME

[Quotation: see letter 1.]

[Source: m.mbox, message 3. It quotes letter 1. Paragraphs marked + were
inside a quotation, but differ from the letter quoted.]
