$ untangle m.mbox
FAMILY LETTERS

3 letters, including 1 rescued from quotations.

========================================================================
Letter 1 (RESCUED): Wednesday, 3 March 2004
From: mom@example.org

We sold the house on Elm Street on Tuesday, to a young couple.

They mean to keep the orchard.

[Source: rescued from a quotation in letter 2 (m.mbox, message 1). The
original wasn't found, so this may be only part of it. It was introduced
as "In a message dated 3/3/2004 10:00:00 AM Eastern Standard Time,
mom@example.org writes:".]

========================================================================
Letter 2: Thursday, 4 March 2004
From: Ann <ann@example.org>
Subject: Re: House

In a message dated 3/3/2004 10:00:00 AM Eastern Standard Time,
mom@example.org writes:

> We sold the house on Elm Street on Tuesday, to a young couple.

> They mean to keep the orchard.

I am so sorry to hear it. We were all so happy there.

Love, Ann

[Source: m.mbox, message 1. It quotes letter 1.]

========================================================================
Letter 3: Friday, 5 March 2004
From: Bob <bob@example.org>
Subject: Re: House

In a message dated 3/4/2004 10:00:00 AM Eastern Standard Time,
ann@example.org writes:

[Quotation: see letter 1.]

> I am so sorry to hear it. We were all so happy there.

> Love, Ann

I will miss it too, but not the mowing.

[Source: m.mbox, message 2. It quotes letter 2.]
