From x@example.org Thu Jan  1 00:00:00 2004
From: Ann <ann@example.org>
Subject: Re: Visit
Date: 4 Mar 2004 10:00:00 -0500
In-Reply-To: <1@x>
Content-Type: text/plain; format=flowed

Saturday, please, since 
Bob has to work.
----- Original Message ----- 
From: "Mom" <mom@example.org>
To: "Ann" <ann@example.org>
Sent: Wednesday, March 03, 2004 10:00 AM
Subject: Visit


> Shall we come Saturday or Sunday?
>
> Your father would rather 
> not drive on Sunday.
>
> Love, Mom

