$ untangle m.mbox --years 2004-2005
FAMILY LETTERS

4 letters.
Left out: 2 letters.

========================================================================
Letter 1 (BACKGROUND): Wednesday, 31 December 2003
From: Margaret Hale <mom@example.org>
To: Ann Hale <ann@example.org>
Subject: Piano

Do you want the piano? It has not been tuned since you left.

And will you come home for Easter, as you did last year?

[Source: m.mbox, message 2. Message-ID: <c1@x>.]

========================================================================
Letter 2: Thursday, 1 January 2004
From: Ann Hale <ann@example.org>
To: Margaret Hale <mom@example.org>
Subject: Re: Piano

On Wed, Dec 31, 2003 at 11:30 PM, Margaret Hale <mom@example.org> wrote:

> Do you want the piano? It has not been tuned since you left.

Yes please.

> And will you come home for Easter, as you did last year?

Of course.

[Source: m.mbox, message 3. It quotes letter 1.]

========================================================================
Letter 3: Saturday, 31 December 2005
From: Margaret Hale <mom@example.org>
To: Ann Hale <ann@example.org>
Subject: Midnight

We are staying up to see the year out.

[Source: m.mbox, message 4. Left out: signature 1.]

========================================================================
Letter 4: Undated
From: Bob Hale <bob@example.org>
To: Ann Hale <ann@example.org>
Subject: Kite

I found the old kite in the barn.

[Source: m.mbox, message 6.]

========================================================================
Recurring signatures, left out of the letters

[Signature 1]
--
Margaret Hale
12 Alder Street
