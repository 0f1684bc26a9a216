From x@example.org Thu Jan  1 00:00:00 2004
From: Mom <mom@example.org>
Subject: Piano
Date: 3 Mar 2004 10:00:00 -0500

Do you want the piano?

Shall we meet for lunch?

Love, Mom

From x@example.org Thu Jan  1 00:00:00 2004
From: =?iso-8859-1?Q?Ren=E9e?= <renee@example.org>
To: Mom <mom@example.org>
Subject: Re: Piano
Date: 4 Mar 2004 10:00:00 -0500
Content-Type: text/html; charset=iso-8859-1
Content-Transfer-Encoding: quoted-printable

<blockquote>Do you want the piano?</blockquote>
<p>Yes, <b>please</b>.</p>
<blockquote>Shall we meet for lunch?</blockquote>
<p>Fish &amp; chips at the caf=E9.</p>
<blockquote>Love, Mom</blockquote>

