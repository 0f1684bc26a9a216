From x@example.org Thu Jan  1 00:00:00 2004
From: Mom <mom@example.org>
Subject: Hello
Date: 3 Mar 2004 10:00:00 -0500
Content-Type: multipart/mixed; boundary="b"

--b

Here is a photograph.
--b
Content-Type: image/jpeg; name="lake.jpg"

xx
--b--

From x@example.org Wed Mar  3 10:00:00 2004
>From ann@example.org Thu Mar  4 10:00:00 2004
From: Ann <ann@example.org>
Date: 4 Mar 2004 10:00:00 -0500
Subject: Baby

It is a girl!

From x@example.org Thu Jan  1 00:00:00 2004
>From bob@example.org Fri Mar  5 10:00:00 2004
From: Bob <bob@example.org>
Subject: Visit
Date: 5 Mar 2004 10:00:00 -0500

We will drive to Albany.
>From there we take the train.

