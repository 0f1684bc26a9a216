From x@example.org Thu Jan  1 00:00:00 2004
From: Bob Hale <bob@example.org>
To: Ann Hale <ann@example.org>
Subject: Dinner on Saturday at our house
Date: 28 Feb 2004 10:00:00 -0500

See you at six.

From x@example.org Thu Jan  1 00:00:00 2004
From: Margaret Hale <mom@example.org>
To: Ann Hale <ann@example.org>
Subject: House
Date: 1 Mar 2004 10:00:00 -0500

We sold the house on Elm Street on Tuesday, to a young couple.

Do you want the piano, or should I offer it to the church?

Your father has been out in the garden all week.

From x@example.org Thu Jan  1 00:00:00 2004
From: Bob Hale <bob@example.org>
To: Margaret Hale <mom@example.org>
Subject: Re: House
Date: 2 Mar 2004 10:00:00 -0500

Thanks!

On March 1, 2004, Margaret Hale <mom@example.org> wrote:
> We sold the house on Elm Street on Tuesday, to a young couple.
>
> Do you want the piano, or should I offer it to the church?
>
> Your father has been out in the garden all week.

From x@example.org Thu Jan  1 00:00:00 2004
From: Ann Hale <ann@example.org>
To: Margaret Hale <mom@example.org>
Subject: Re: House
Date: 3 Mar 2004 10:00:00 -0500

I can hardly believe it. We were all so happy in that house.

On March 1, 2004, Margaret Hale <mom@example.org> wrote:
> We sold the house on Elm Street on Tuesday, to a young couple.
>
> Do you want the piano, or should I offer it to the church?
>
> Your father has been out in the garden all week.

