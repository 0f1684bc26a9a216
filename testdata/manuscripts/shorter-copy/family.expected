$ untangle m.mbox --family family.txt
FAMILY LETTERS

4 letters, including 2 rescued from quotations.
Left out: 1 letter.

========================================================================
Letter 1: Wednesday, 3 March 2004
From: Mom <mom@example.org>
To: Ann <ann@example.org>
Subject: Piano

Do you want the piano? It has not been tuned since you left.

[Source: m.mbox, message 1.]

========================================================================
Letter 2 (RESCUED): Thursday, 4 March 2004
From: Ann <ann@example.org>

Yes please, if Bob will bring it over in his truck.

We are all well here, and the children send their love.

[Source: rescued from a quotation in letter 4 (m.mbox, message 2). The
original wasn't found, so this may be only part of it. It was introduced
as "On 4 March 2004, Ann <ann@example.org> wrote:".]

========================================================================
Letter 3 (RESCUED, BACKGROUND): Thursday, 4 March 2004
From: Ann <ann@example.org>

> Do you want the piano? It has not been tuned since you left.

Yes please, if Bob will bring it over in his truck.

[Source: rescued from a quotation in a message that's left out (m.mbox,
message 3). The original wasn't found, so this may be only part of it.
It was introduced as "On 4 March 2004, Ann <ann@example.org> wrote:". It
quotes letter 1.]

========================================================================
Letter 4: Friday, 5 March 2004
From: Bob <bob@example.org>
To: Ann <ann@example.org>
Subject: Re: Piano

I will bring it.

[Source: m.mbox, message 2. It quotes letter 2.]
