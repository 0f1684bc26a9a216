From: Ann <ann@example.org>
To: Mom <mom@example.org>
Subject: Re: Snow
Date: 4 Mar 2004 10:00:00 -0500

Stay indoors.

> It snowed all night.

