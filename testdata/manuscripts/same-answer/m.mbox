From x@example.org Thu Jan  1 00:00:00 2004
From: Mom <mom@example.org>
Subject: Visit
Date: 3 Mar 2004 10:00:00 -0500
Message-ID: <1@x>

Ann, can you come to the reunion on Saturday?

Bob, can you drive your father to the hospital on Monday?

Love, Mom

From x@example.org Thu Jan  1 00:00:00 2004
From: Ann <ann@example.org>
Subject: RE: Visit
Date: 4 Mar 2004 10:00:00 -0500
Message-ID: <2@x>
In-Reply-To: <1@x>

Mine is below.

-----Original Message-----
From: Mom [mailto:mom@example.org]
Sent: Wednesday, March 03, 2004 10:00 AM
To: Ann
Subject: Visit

Ann, can you come to the reunion on Saturday?

Yes

Bob, can you drive your father to the hospital on Monday?

Love, Mom

From x@example.org Thu Jan  1 00:00:00 2004
From: Bob <bob@example.org>
Subject: RE: Visit
Date: 5 Mar 2004 10:00:00 -0500
Message-ID: <3@x>
In-Reply-To: <2@x>

Added mine.

-----Original Message-----
From: Ann [mailto:ann@example.org]
Sent: Thursday, March 04, 2004 10:00 AM
To: Ann
Subject: RE: Visit

Mine is below.

-----Original Message-----
From: Mom [mailto:mom@example.org]
Sent: Wednesday, March 03, 2004 10:00 AM
To: Ann
Subject: Visit

Ann, can you come to the reunion on Saturday?

Yes

Bob, can you drive your father to the hospital on Monday?

Yes

Love, Mom

From x@example.org Thu Jan  1 00:00:00 2004
From: Mom <mom@example.org>
Subject: RE: Visit
Date: 6 Mar 2004 10:00:00 -0500
In-Reply-To: <3@x>

Thank you both.

-----Original Message-----
From: Bob [mailto:bob@example.org]
Sent: Friday, March 05, 2004 10:00 AM
To: Ann
Subject: RE: Visit

Added mine.

-----Original Message-----
From: Ann [mailto:ann@example.org]
Sent: Thursday, March 04, 2004 10:00 AM
To: Ann
Subject: RE: Visit

Mine is below.

-----Original Message-----
From: Mom [mailto:mom@example.org]
Sent: Wednesday, March 03, 2004 10:00 AM
To: Ann
Subject: Visit

Ann, can you come to the reunion on Saturday?

Yes

Bob, can you drive your father to the hospital on Monday?

Yes

Love, Mom

