From x@example.org Thu Jan  1 00:00:00 2004
From: Ann Hale <ann@example.org>
To: Margaret Hale <mom@example.org>
Subject: Home
Date: 1 Mar 2004 10:00:00 -0500

Home safe, mother-in-law too.

Ann

Sent from my iPhone

From x@example.org Thu Jan  1 00:00:00 2004
From: Ann Hale <ann@example.org>
To: Margaret Hale <mom@example.org>
Subject: Late
Date: 2 Mar 2004 10:00:00 -0500

Running late.

Sent from my iPhone

From x@example.org Thu Jan  1 00:00:00 2004
From: Margaret Hale <mom@example.org>
To: Ann Hale <ann@example.org>
Subject: Snow
Date: 3 Mar 2004 10:00:00 -0500

Ann,

It snowed :-)

Love,
Mom

-- 
Margaret Hale
12 Elm Street
Dayton, Ohio

From x@example.org Thu Jan  1 00:00:00 2004
From: Margaret Hale <mom@example.org>
To: Ann Hale <ann@example.org>
Subject: Call
Date: 4 Mar 2004 10:00:00 -0500

Call me.

-- 
Margaret Hale
12 Elm Street
Dayton, Ohio

