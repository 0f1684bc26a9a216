From x@example.org Thu Jan  1 00:00:00 2004
From: Mom <mom@example.org>
Subject: News
Date: 3 Mar 2004 10:00:00 -0500
Message-ID: <1@x>

We sold the house.

Give my love to Bob and the children, and write when you can.

Love, Mom

From x@example.org Thu Jan  1 00:00:00 2004
From: Ann <ann@example.org>
Subject: Re: News
Date: 26 Dec 2008 10:00:00 -0500
In-Reply-To: <9@x>

So sorry.

On 12/25/08, Mom <mom@example.org> wrote:
> Your father died last night.
>
> Give my love to Bob and the children, and write when you can.
>
> Love, Mom

