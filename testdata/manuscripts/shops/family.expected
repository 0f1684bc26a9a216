$ untangle m.mbox --family family.txt
FAMILY LETTERS

3 letters.
Left out: 6 letters.

========================================================================
Letter 1: Tuesday, 2 December 2003
From: Mom
To: Ann, Uncle Bob, "Park, Rose" <rose@example.net>
Subject: Snow

We had a foot of snow, and your father is delighted.

[Source: m.mbox, message 2. Left out: signature 1.]

========================================================================
Letter 2: Wednesday, 3 March 2004
From: Mom
To: undisclosed-recipients:;
Subject: Farm

We sold the farm on Tuesday to a young couple from Ohio.

[Source: m.mbox, message 6. Message-ID: <farm@x>. Left out: signature 1.]

========================================================================
Letter 3: Thursday, 4 March 2004
From: Ann
To: Mom
Subject: Re: Farm

Good for you.

[Source: m.mbox, message 7. It quotes letter 2.]

========================================================================
Recurring signatures, left out of the letters

[Signature 1]
--
Margaret Hale
12 Alder Street
