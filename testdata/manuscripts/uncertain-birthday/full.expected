$ untangle m.mbox
FAMILY LETTERS

4 letters, including 1 rescued from quotations.

========================================================================
Letter 1: Thursday, 4 March 2004
From: Mom <mom@example.org>
Subject: Birthday

Happy birthday, Ann!

[Source: m.mbox, message 1.]

========================================================================
Letter 2: Friday, 5 March 2004
From: Ann <ann@example.org>
Subject: Re: Birthday

Thank you for the scarf.

[Source: m.mbox, message 2. It quotes letter 1.]

========================================================================
Letter 3 (RESCUED): Date uncertain ("3/4/2009")
From: Mom <mom@example.org>

Happy birthday, Ann!

[Source: rescued from a quotation in letter 4 (m.mbox, message 3). The
original wasn't found, so this may be only part of it. It was introduced
as "On 3/4/2009, Mom <mom@example.org> wrote:". Its date isn't known, so
it's placed before the first letter that quotes it.]

========================================================================
Letter 4: Thursday, 5 March 2009
From: Ann <ann@example.org>
Subject: Re: Birthday

Forty already!

[Source: m.mbox, message 3. It quotes letter 3.]
