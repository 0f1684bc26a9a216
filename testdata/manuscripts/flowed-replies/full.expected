$ untangle m.mbox
FAMILY LETTERS

3 letters.

========================================================================
Letter 1: Wednesday, 3 March 2004
From: Mom <mom@example.org>
To: Ann <ann@example.org>
Subject: Visit

Shall we come Saturday or Sunday?

Your father would rather not drive on Sunday.

Love, Mom

[Source: m.mbox, message 1. Message-ID: <1@x>.]

========================================================================
Letter 2: Thursday, 4 March 2004
From: Ann <ann@example.org>
Subject: Re: Visit

Saturday, please, since Bob has to work.

[Source: m.mbox, message 2. Message-ID: <2@x>. It quotes letter 1.]

========================================================================
Letter 3: Friday, 5 March 2004
From: Mom <mom@example.org>
Subject: Re: Visit

Then we will see you at noon.

[Source: m.mbox, message 3. It quotes letter 2.]
