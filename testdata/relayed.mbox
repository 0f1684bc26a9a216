From mom@example.org Wed Mar  3 23:30:00 2004
From: Mom <mom@example.org>

The card says:
From Rose
>From there to here, with love.
From: all of us

From x@example.org Thu Mar  4 10:00:00 2004
>From Ann Hale
Subject: Baby

It is a girl!

From x@example.org Fri Mar  5 10:00:00 2004
>From bob@example.org Fri Mar  5 10:00:00 2004

>From there we take the train.
