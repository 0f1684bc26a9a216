$ untangle m.mbox
FAMILY LETTERS

2 letters, including 1 rescued from quotations.

========================================================================
Letter 1 (RESCUED): Wednesday, 3 March 2004
From: Bob <bob@example.org>
To: Ann <ann@example.org>
Subject: Job

I got the job in Denver.

[Source: rescued from a quotation in letter 2 (m.mbox, message 1). The
original wasn't found, so this may be only part of it. It was introduced
as "Begin forwarded message: From: Bob <bob@example.org> Date: 3 Mar
2004 10:00:00 -0500 To: Ann <ann@example.org> Subject: Job".]

========================================================================
Letter 2: Friday, 5 March 2004
From: Ann <ann@example.org>
To: Mom <mom@example.org>
Subject: Fwd: Job

Look what Bob sent.

[Source: m.mbox, message 1. It quotes letter 1.]
