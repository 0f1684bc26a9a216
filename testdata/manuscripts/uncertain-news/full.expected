$ untangle m.mbox
FAMILY LETTERS

3 letters, including 1 rescued from quotations.

========================================================================
Letter 1: Wednesday, 3 March 2004
From: Mom <mom@example.org>
Subject: News

We sold the house.

Give my love to Bob and the children, and write when you can.

Love, Mom

[Source: m.mbox, message 1. Message-ID: <1@x>.]

========================================================================
Letter 2 (RESCUED): Date uncertain ("12/25/08")
From: Mom <mom@example.org>

Your father died last night.

Give my love to Bob and the children, and write when you can.

Love, Mom

[Source: rescued from a quotation in letter 3 (m.mbox, message 2). The
original wasn't found, so this may be only part of it. It was introduced
as "On 12/25/08, Mom <mom@example.org> wrote:". Its date isn't known, so
it's placed before the first letter that quotes it.]

========================================================================
Letter 3: Friday, 26 December 2008
From: Ann <ann@example.org>
Subject: Re: News

So sorry.

[Source: m.mbox, message 2. It quotes letter 2.]
