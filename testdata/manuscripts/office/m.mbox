From x@example.org Thu Jan  1 00:00:00 2004
From: Margaret Hale <mom@example.org>
To: Ann Hale <ann@example.org>
Subject: Garden
Date: 1 Mar 2003 10:00:00 -0500

The tulips are up early this year, all along the fence.

From x@example.org Thu Jan  1 00:00:00 2004
From: Margaret Hale <mom@example.org>
To: Ann Hale <ann@example.org>
Subject: House
Date: 1 Mar 2004 10:00:00 -0500

We sold the house on Elm Street on Tuesday, to a young couple.

Do you want the piano, or should I offer it to the church?

Your father has been out in the garden all week.

From x@example.org Thu Jan  1 00:00:00 2004
From: Ann Hale <ann@example.org>
To: Margaret Hale <mom@example.org>
Subject: Train
Date: 2 Mar 2004 10:00:00 -0500

On my way.

From x@example.org Thu Jan  1 00:00:00 2004
From: Office <work@example.com>
To: Ann Hale <ann@example.org>
Subject: Meeting
Date: 3 Mar 2004 10:00:00 -0500

The budget meeting has been moved to Friday at ten.

