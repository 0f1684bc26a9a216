$ untangle m.mbox
FAMILY LETTERS

2 letters, including 1 rescued from quotations.

========================================================================
Letter 1 (RESCUED): Wednesday, 3 March 2004
From: "Mom" <mom@example.org>
To: "Ann" <ann@example.org>
Subject: Visit

Shall we come Saturday or Sunday?

Your father would rather not drive on Sunday.

Love, Mom

[Source: rescued from a quotation in letter 2 (m.mbox, message 1). The
original wasn't found, so this may be only part of it. It was introduced
as "----- Original Message ----- From: "Mom" <mom@example.org> To: "Ann"
<ann@example.org> Sent: Wednesday, March 03, 2004 10:00 AM Subject:
Visit".]

========================================================================
Letter 2: Thursday, 4 March 2004
From: Ann <ann@example.org>
Subject: Re: Visit

Saturday, please, since Bob has to work.

[Source: m.mbox, message 1. It quotes letter 1.]
