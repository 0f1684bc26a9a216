From x@example.org Thu Jan  1 00:00:00 2004
From: Mom <mom@example.org>
To: Ann <ann@example.org>
Subject: Lake
Date: 3 Mar 2004 10:00:00 -0500

We drove out to the lake on Sunday, and the ice was thick enough to walk
on, though your father would not try it until the dog had gone first.

From x@example.org Thu Jan  1 00:00:00 2004
From: Ann <ann@example.org>
To: Mom <mom@example.org>
Subject: Re: Lake
Date: 4 Mar 2004 10:00:00 -0500

Brave dog.

On 3 March 2004, Mom <mom@example.org> wrote:
> We drove out to the lake on Sunday, and the ice was thick enough to
walk
> on, though your father would not try it until the dog had gone
first.

