From x@example.org Thu Jan  1 00:00:00 2004
From: Ann Hale <ann@example.org>
To: Bob Hale <bob@example.org>
Subject: Re: Calf
Date: Sat, 10 Apr 2004 10:00:00 -0500

Call her Daisy.

Bob wrote:
> The brown cow had her calf last night, and it needs a name.

From x@example.org Thu Jan  1 00:00:00 2004
From: Ann Hale <ann@example.org>
To: Rose Park <rose@example.net>
Subject: Fwd: The well
Date: Mon, 1 Mar 2010 10:00:00 -0500

This is the story that I told you about.

---------- Forwarded message ----------
From: Margaret Hale <mom@example.org>
Date: Sun, Aug 15, 2004 at 4:00 PM
Subject: The well
To: Ann Hale <ann@example.org>

The well ran dry in August, so we hauled water from town.

From x@example.org Thu Jan  1 00:00:00 2004
From: Ann Hale <ann@example.org>
To: Bob Hale <bob@example.org>
Subject: Re: Roof
Date: Tue, 2 Mar 2010 10:00:00 -0500

I will help to pay for it.

Bob wrote:
> The barn roof came down in the storm, but nobody was hurt.

