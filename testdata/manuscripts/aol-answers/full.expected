$ untangle m.mbox
FAMILY LETTERS

2 letters.

========================================================================
Letter 1: Wednesday, 3 March 2004
From: Mom <mom@example.org>
To: Ann <ann@example.org>
Subject: Visit

Shall we come Saturday or Sunday?

Your father would rather not drive on Sunday.

Do you want the piano?

Love, Mom

[Source: m.mbox, message 1. Message-ID: <1@x>.]

========================================================================
Letter 2: Thursday, 4 March 2004
From: Ann <ann@example.org>
To: Mom <mom@example.org>
Subject: Re: Visit

In a message dated 3/3/2004 10:00:00 AM Eastern Standard Time,
mom@example.org writes:

> Shall we come Saturday or Sunday?

Saturday, please, since Bob has to work. Tell Dad that the bridge on
Route 9 is out, so he should come by the lake road.

> Do you want the piano?

Yes, if Bob can borrow a truck.

<<hugs>>

Love, Ann

[Source: m.mbox, message 2. It quotes letter 1.]
