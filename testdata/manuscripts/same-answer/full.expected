$ untangle m.mbox
FAMILY LETTERS

4 letters.

========================================================================
Letter 1: Wednesday, 3 March 2004
From: Mom <mom@example.org>
Subject: Visit

Ann, can you come to the reunion on Saturday?

Bob, can you drive your father to the hospital on Monday?

Love, Mom

[Source: m.mbox, message 1. Message-ID: <1@x>.]

========================================================================
Letter 2: Thursday, 4 March 2004
From: Ann <ann@example.org>
Subject: RE: Visit

Mine is below.

-----Original Message-----

From: Mom [mailto:mom@example.org]
Sent: Wednesday, March 03, 2004 10:00 AM
To: Ann
Subject: Visit

> Ann, can you come to the reunion on Saturday?

+ Yes

[Quotation: see letter 1.]

[Source: m.mbox, message 2. Message-ID: <2@x>. It quotes letter 1.
Paragraphs marked + were inside a quotation, but differ from the letter
quoted.]

========================================================================
Letter 3: Friday, 5 March 2004
From: Bob <bob@example.org>
Subject: RE: Visit

Added mine.

[Quotation: see letter 2.]

> -----Original Message-----

> From: Mom [mailto:mom@example.org]
> Sent: Wednesday, March 03, 2004 10:00 AM
> To: Ann
> Subject: Visit

> > Ann, can you come to the reunion on Saturday?

> > Yes

> > Bob, can you drive your father to the hospital on Monday?

+ Yes

[Quotation: see letter 1.]

[Source: m.mbox, message 3. Message-ID: <3@x>. It quotes letter 2.
Paragraphs marked + were inside a quotation, but differ from the letter
quoted.]

========================================================================
Letter 4: Saturday, 6 March 2004
From: Mom <mom@example.org>
Subject: RE: Visit

Thank you both.

[Source: m.mbox, message 4. It quotes letter 3.]
