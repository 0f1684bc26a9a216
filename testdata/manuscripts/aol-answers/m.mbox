From x@example.org Thu Jan  1 00:00:00 2004
From: Mom <mom@example.org>
To: Ann <ann@example.org>
Subject: Visit
Date: 3 Mar 2004 10:00:00 -0500
Message-ID: <1@x>

Shall we come Saturday or Sunday?

Your father would rather not drive on Sunday.

Do you want the piano?

Love, Mom

From x@example.org Thu Jan  1 00:00:00 2004
From: Ann <ann@example.org>
To: Mom <mom@example.org>
Subject: Re: Visit
Date: 4 Mar 2004 10:00:00 -0500

In a message dated 3/3/2004 10:00:00 AM Eastern Standard Time,
mom@example.org writes:

<< Shall we come Saturday or Sunday? >>

Saturday, please, since Bob has to work. Tell Dad that the bridge on
Route 9 is out, so he should come by the lake road.

<< Do you want the piano? >>

Yes, if Bob can borrow a truck.

<<hugs>>

Love, Ann

