$ untangle m.mbox --family family.txt
FAMILY LETTERS

2 letters.
Left out: 0 letters.

========================================================================
Letter 1: Wednesday, 3 March 2004
From: Aunt Peg
To: Ann
Subject: Easter

Come for Easter.

[Source: m.mbox, message 1.]

========================================================================
Letter 2: Thursday, 4 March 2004
From: Ann
To: Aunt Peg
Subject: Re: Easter

We will.

[Source: m.mbox, message 2. It quotes letter 1.]
