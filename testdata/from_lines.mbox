From mom@example.org Wed Mar  3 23:30:00 2004
From: Mom <mom@example.org>

Take the bus to Leeds.

From there you take the 10:15 train.

I will meet you.
From all of us
To: the best girl

From  Thu Mar  4 10:00:00 2004
Delivered-To: mom@example.org
From: Ann <ann@example.org>

I will.
