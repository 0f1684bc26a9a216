$ untangle m.mbox --family family.txt
FAMILY LETTERS

3 letters.
Left out: 1 letter.

========================================================================
Letter 1 (BACKGROUND): Monday, 3 May 2004
From: Mom
To: Town Clinic <desk@clinic.example>
Subject: Results

Have the results of Tom's heart test come back yet, please?

[Source: m.mbox, message 1. Message-ID: <b1@x>.]

========================================================================
Letter 2 (BACKGROUND): Wednesday, 5 May 2004
From: Town Clinic <desk@clinic.example>
To: Mom
Subject: Re: Results

They came this morning, and his heart is as sound as a bell.

The bill will follow by post.

[Source: m.mbox, message 3. Message-ID: <b2@x>. It quotes letter 1.]

========================================================================
Letter 3: Thursday, 6 May 2004
From: Mom
To: Ann, Bob Hale <bob@example.org>
Subject: Fwd: Re: Results

Good news about your father!

[Source: m.mbox, message 4. It quotes letter 2.]
