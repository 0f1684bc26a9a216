From: Mom <mom@example.org>
To: Ann <ann@example.org>
Subject: Snow
Date: 3 Mar 2004 10:00:00 -0500

It snowed all night.

