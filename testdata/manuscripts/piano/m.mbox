From x@example.org Thu Jan  1 00:00:00 2004
From: Margaret Hale <mom@example.org>
To: Ann Hale <ann@example.org>
Subject: Roses
Date: Sun, 1 Jun 2003 10:00:00 -0500

The roses are out along the whole fence.

-- 
Margaret Hale
12 Alder Street

From x@example.org Thu Jan  1 00:00:00 2004
From: Margaret Hale <mom@example.org>
To: Ann Hale <ann@example.org>
Subject: Piano
Date: Wed, 31 Dec 2003 23:30:00 -0500
Message-ID: <c1@x>

Do you want the piano? It has not been tuned since you left.

And will you come home for Easter, as you did last year?

From x@example.org Thu Jan  1 00:00:00 2004
From: Ann Hale <ann@example.org>
To: Margaret Hale <mom@example.org>
Subject: Re: Piano
Date: Thu, 1 Jan 2004 09:00:00 -0500
In-Reply-To: <c1@x>

On Wed, Dec 31, 2003 at 11:30 PM, Margaret Hale <mom@example.org> wrote:
> Do you want the piano? It has not been tuned since you left.

Yes please.

> And will you come home for Easter, as you did last year?

Of course.

From x@example.org Thu Jan  1 00:00:00 2004
From: Margaret Hale <mom@example.org>
To: Ann Hale <ann@example.org>
Subject: Midnight
Date: Sat, 31 Dec 2005 23:30:00 -0500

We are staying up to see the year out.

-- 
Margaret Hale
12 Alder Street

From x@example.org Thu Jan  1 00:00:00 2004
From: Bob Hale <bob@example.org>
To: Ann Hale <ann@example.org>
Subject: Truck
Date: Sun, 1 Jan 2006 10:00:00 -0500

I have bought a new truck.

From x@example.org Thu Jan  1 00:00:00 2004
From: Bob Hale <bob@example.org>
To: Ann Hale <ann@example.org>
Subject: Kite

I found the old kite in the barn.

