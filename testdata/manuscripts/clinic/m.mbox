From x@example.org Thu Jan  1 00:00:00 2004
From: Margaret Hale <mom@example.org>
To: Town Clinic <desk@clinic.example>
Subject: Results
Date: Mon, 3 May 2004 09:00:00 -0500
Message-ID: <b1@x>

Have the results of Tom's heart test come back yet, please?

From x@example.org Thu Jan  1 00:00:00 2004
From: Town Clinic <desk@clinic.example>
To: Margaret Hale <mom@example.org>
Subject: Parking
Date: Tue, 4 May 2004 09:00:00 -0500

Our parking lot is closed for the rest of May.

From x@example.org Thu Jan  1 00:00:00 2004
From: Town Clinic <desk@clinic.example>
To: Margaret Hale <mom@example.org>
Subject: Re: Results
Date: Wed, 5 May 2004 09:00:00 -0500
Message-ID: <b2@x>
In-Reply-To: <b1@x>

They came this morning, and his heart is as sound as a bell.

The bill will follow by post.

On Mon, May 3, 2004 at 9:00 AM, Margaret Hale <mom@example.org> wrote:
> Have the results of Tom's heart test come back yet, please?

From x@example.org Thu Jan  1 00:00:00 2004
From: Margaret Hale <mom@example.org>
To: Ann Hale <ann@example.org>, Bob Hale <bob@example.org>
Subject: Fwd: Re: Results
Date: Thu, 6 May 2004 09:00:00 -0500
In-Reply-To: <b2@x>

Good news about your father!

On Wed, May 5, 2004 at 9:00 AM, Town Clinic <desk@clinic.example> wrote:
> They came this morning, and his heart is as sound as a bell.

