From x@example.org Thu Jan  1 00:00:00 2004
From: "O'Hara, Peg" <peg.o'hara@example.org>
To: Ann <ann@example.org>
Subject: Easter
Date: 3 Mar 2004 10:00:00 -0500

Come for Easter.

From x@example.org Thu Jan  1 00:00:00 2004
From: Ann <ann@example.org>
To: "O'Hara, Peg" <peg.o'hara@example.org>
Subject: Re: Easter
Date: 4 Mar 2004 10:00:00 -0500

We will.

-----Original Message-----
From: Aunt Peg [mailto:peg.o'hara@example.org]
Sent: Wednesday, March 03, 2004 10:00 AM
Subject: Easter

Come for Easter.

