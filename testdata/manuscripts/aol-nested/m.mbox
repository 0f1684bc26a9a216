From x@example.org Thu Jan  1 00:00:00 2004
From: Ann <ann@example.org>
Subject: Re: House
Date: 4 Mar 2004 10:00:00 -0500

In a message dated 3/3/2004 10:00:00 AM Eastern Standard Time,
mom@example.org writes:

<< We sold the house on Elm Street on Tuesday, to a young couple.

They mean to keep the orchard. >>

I am so sorry to hear it. We were all so happy there.

Love, Ann

From x@example.org Thu Jan  1 00:00:00 2004
From: Bob <bob@example.org>
Subject: Re: House
Date: 5 Mar 2004 10:00:00 -0500

In a message dated 3/4/2004 10:00:00 AM Eastern Standard Time,
ann@example.org writes:

<< In a message dated 3/3/2004 10:00:00 AM Eastern Standard Time,
mom@example.org writes:

<< We sold the house on Elm Street on Tuesday, to a young couple.

They mean to keep the orchard. >>

I am so sorry to hear it. We were all so happy there.

Love, Ann >>

I will miss it too, but not the mowing.

