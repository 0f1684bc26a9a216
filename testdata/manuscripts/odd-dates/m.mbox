From x@example.org Thu Jan  1 00:00:00 2004
From: Bob <bob@example.org>
Subject: Fare
Date: 3 Mar 2004
Content-Transfer-Encoding: quoted-printable

It cost =A35.

From x@example.org Thu Jan  1 00:00:00 2004
From: Bob <bob@example.org>
Subject: Home safe



From x@example.org Thu Jan  1 00:00:00 2004
From: Mom <mom@example.org>
Subject: Late
Date: 3 Mar 2004 23:30:00 -0800

Good night.

From x@example.org Thu Jan  1 00:00:00 2004
From: Ann <ann@example.org>
Subject: Early
Date: 4 Mar 2004 07:00:00 +0000

Good morning.

