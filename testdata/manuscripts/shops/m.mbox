From x@example.org Thu Jan  1 00:00:00 2004
From: Seed Shop <news@shop.example>
To: ann@example.org
Subject: Bulbs
Date: Mon, 3 Nov 2003 08:00:00 -0500

Tulip bulbs are half price this week.

-- 
The Seed Shop
Open every day

From x@example.org Thu Jan  1 00:00:00 2004
From: MHale41 <MHale41@Old.example>
To: Ann Hale <ann@example.org>, "Hale, Bob" <bob@example.org>
Subject: Snow
Date: Tue, 2 Dec 2003 10:00:00 -0500
Cc: "Park, Rose" <rose@example.net>

We had a foot of snow, and your father is delighted.

-- 
Margaret Hale
12 Alder Street

From x@example.org Thu Jan  1 00:00:00 2004
From: Seed Shop <news@shop.example>
To: ann@example.org
Subject: Beans
Date: Mon, 2 Feb 2004 08:00:00 -0500

Now is the time to order your beans.

-- 
The Seed Shop
Open every day

From x@example.org Thu Jan  1 00:00:00 2004
From: Pipe Works <office@pipes.example>
To: Ann Hale <ann@example.org>
Subject: Re: Sink
Date: Tue, 10 Feb 2004 09:00:00 -0500

We can come on Friday.

On Mon, Feb 9, 2004 at 5:00 PM, Ann Hale <ann@example.org> wrote:
> The kitchen sink is leaking again, and the floor is getting wet.

From x@example.org Thu Jan  1 00:00:00 2004
From: Ann Hale <ann@example.org>
To: office@pipes.example
Subject: Re: Sink
Date: Tue, 10 Feb 2004 11:00:00 -0500

Friday is fine.

From x@example.org Thu Jan  1 00:00:00 2004
From: "Margaret Hale" <mom@example.org>
To: undisclosed-recipients:;
Subject: Farm
Date: Wed, 3 Mar 2004 10:00:00 -0500
Message-ID: <farm@x>

We sold the farm on Tuesday to a young couple from Ohio.

-- 
Margaret Hale
12 Alder Street

From x@example.org Thu Jan  1 00:00:00 2004
From: "Ann Reed" <ann@example.org>
To: Margaret Hale <mom@example.org>
Subject: Re: Farm
Date: Thu, 4 Mar 2004 10:00:00 -0500
In-Reply-To: <farm@x>

Good for you.

On Wed, Mar 3, 2004 at 10:00 AM, Margaret Hale <mom@example.org> wrote:
> We sold the farm on Tuesday to a young couple from Ohio.

From x@example.org Thu Jan  1 00:00:00 2004
From: Prize Desk <supermom@example.org>
To: ann@example.org
Subject: You won

Claim your prize today.

