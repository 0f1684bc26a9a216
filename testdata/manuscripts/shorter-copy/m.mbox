From x@example.org Thu Jan  1 00:00:00 2004
From: Mom <mom@example.org>
To: Ann <ann@example.org>
Subject: Piano
Date: 3 Mar 2004 10:00:00 -0500

Do you want the piano? It has not been tuned since you left.

From x@example.org Thu Jan  1 00:00:00 2004
From: Bob <bob@example.org>
To: Ann <ann@example.org>
Subject: Re: Piano
Date: 5 Mar 2004 10:00:00 -0500

I will bring it.

On 4 March 2004, Ann <ann@example.org> wrote:
> Yes please, if Bob will bring it over in his truck.
>
> We are all well here, and the children send their love.

From x@example.org Thu Jan  1 00:00:00 2004
From: Joe <joe@example.org>
To: Ann <ann@example.org>
Subject: Re: Piano
Date: 6 Mar 2004 10:00:00 -0500

I can tune it.

On 4 March 2004, Ann <ann@example.org> wrote:
> > Do you want the piano? It has not been tuned since you left.
>
> Yes please, if Bob will bring it over in his truck.

