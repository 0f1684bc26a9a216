From x@example.org Thu Jan  1 00:00:00 2004
From: Mom <mom@example.org>
Subject: Birthday
Date: 4 Mar 2004 10:00:00 -0500

Happy birthday, Ann!

From x@example.org Thu Jan  1 00:00:00 2004
From: Ann <ann@example.org>
Subject: Re: Birthday
Date: 5 Mar 2004 10:00:00 -0500

Thank you for the scarf.

On 4/3/04, Mom <mom@example.org> wrote:
> Happy birthday, Ann!

From x@example.org Thu Jan  1 00:00:00 2004
From: Ann <ann@example.org>
Subject: Re: Birthday
Date: 5 Mar 2009 10:00:00 -0500

Forty already!

On 3/4/2009, Mom <mom@example.org> wrote:
> Happy birthday, Ann!

