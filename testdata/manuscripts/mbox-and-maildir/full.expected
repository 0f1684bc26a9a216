$ untangle inbox.mbox mail
FAMILY LETTERS

2 letters.

========================================================================
Letter 1: Wednesday, 3 March 2004
From: Mom <mom@example.org>
To: Ann <ann@example.org>
Subject: Snow

It snowed all night.

[Source: inbox.mbox, message 1; also mail, file 1.]

========================================================================
Letter 2: Thursday, 4 March 2004
From: Ann <ann@example.org>
To: Mom <mom@example.org>
Subject: Re: Snow

Stay indoors.

[Source: mail, file 2. It quotes letter 1.]
