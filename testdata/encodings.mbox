From mom@example.org Wed Mar  3 23:30:00 2004
From: =?iso-8859-1?q?Ren=E9e?= Hale <mom@example.org>
To: ann@example.org
Cc: bob@example.org
Subject: The old
 farm
Date: Wed, 3 Mar 2004 23:30:00 -0800
Message-ID: <farm@example.org>
In-Reply-To: <first@example.org>
Content-Type: text/plain; charset=iso-8859-1
Content-Transfer-Encoding: quoted-printable

It=92s near the caf=E9.
>From there we walked.

From then on it rained.

From bob@example.org Thu Mar  4 10:00:00 2004
From: bob@example.org
Date: Thu, 31 Feb 2004 10:00:00 +0000
Content-Type: multipart/mixed; boundary=b

--b

It cost £5.
--b
Content-Type: image/jpeg; name=barn.jpg
Content-Transfer-Encoding: base64

AAAA
