From margaret@example.org Wed Mar  3 19:12:00 2004
From: Margaret Hale <margaret@example.org>
To: Ann Hale <ann@example.org>
Subject: The old house
Date: Wed, 3 Mar 2004 19:12:00 -0500
Message-ID: <house-1@example.org>

Dear Ann,

We have finally agreed to sell the house on Alder Street. Your father
spent all of Sunday in the attic and came down with nothing but a kite.

Do you want the piano? It has not been tuned since you left.

And whatever became of Grandma's blue platter?

Love,
Mom
-- 
Margaret Hale
12 Alder Street, Springfield

From ann@example.org Thu Mar  4 08:30:00 2004
From: Ann Hale <ann@example.org>
To: Margaret Hale <margaret@example.org>
Subject: Re: The old house
Date: Thu, 4 Mar 2004 08:30:00 -0800
Message-ID: <house-2@example.org>
In-Reply-To: <house-1@example.org>

On Wed, Mar 3, 2004 at 4:12 PM, Margaret Hale <margaret@example.org>
wrote:
> Do you want the piano? It has not been tuned
> since you left.

Yes, please, if Bob will lend us the truck.

> And whatever became of Grandma's blue platter?

Ask Bob. He knows what he did.

> Love,
> Mom
> -- 
> Margaret Hale
> 12 Alder Street, Springfield

From margaret@example.org Sun Mar  7 21:05:00 2004
From: Margaret Hale <margaret@example.org>
To: Bob Hale <bob@example.org>, Ann Hale <ann@example.org>
Subject: RE: The old house
Date: Sun, 7 Mar 2004 21:05:00 -0500
Message-ID: <house-4@example.org>
In-Reply-To: <house-3@example.org>

Twenty-two years I blamed that dog. You are forgiven, but you are
carrying the heavy end.

Love,
Mom
-- 
Margaret Hale
12 Alder Street, Springfield

-----Original Message-----
From: Bob Hale [mailto:bob@example.org]
Sent: Friday, March 05, 2004 11:40 PM
To: Margaret Hale
Subject: Re: The old house

I suppose it is time you knew. I used the platter as a sled in the
winter of 1982, and it is buried under the lilac.

Bob

Ann Hale wrote:
> > And whatever became of Grandma's blue platter?
>
> Ask Bob. He knows what he did.
