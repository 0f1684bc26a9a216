From x@example.org Thu Jan  1 00:00:00 2004
From: Ann <ann@example.org>
To: Mom <mom@example.org>
Subject: Fwd: Job
Date: 5 Mar 2004 10:00:00 -0500
Content-Type: multipart/mixed; boundary=b

--b
Content-Type: text/plain

Look what Bob sent.
--b
Content-Type: message/rfc822

From: Bob <bob@example.org>
To: Ann <ann@example.org>
Date: 3 Mar 2004 10:00:00 -0500
Subject: Job

I got the job in Denver.
--b--

