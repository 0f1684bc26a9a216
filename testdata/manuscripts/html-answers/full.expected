$ untangle m.mbox
FAMILY LETTERS

2 letters.

========================================================================
Letter 1: Wednesday, 3 March 2004
From: Mom <mom@example.org>
Subject: Piano

Do you want the piano?

Shall we meet for lunch?

Love, Mom

[Source: m.mbox, message 1.]

========================================================================
Letter 2: Thursday, 4 March 2004
From: Renée <renee@example.org>
To: Mom <mom@example.org>
Subject: Re: Piano

> Do you want the piano?

Yes, please.

> Shall we meet for lunch?

Fish & chips at the café.

[Source: m.mbox, message 2. It quotes letter 1.]
