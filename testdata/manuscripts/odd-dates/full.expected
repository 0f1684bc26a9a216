$ untangle m.mbox
FAMILY LETTERS

4 letters.

========================================================================
Letter 1: Thursday, 4 March 2004
From: Ann <ann@example.org>
Subject: Early

Good morning.

[Source: m.mbox, message 4.]

========================================================================
Letter 2: Wednesday, 3 March 2004
From: Mom <mom@example.org>
Subject: Late

Good night.

[Source: m.mbox, message 3.]

========================================================================
Letter 3: Date uncertain ("3 Mar 2004")
From: Bob <bob@example.org>
Subject: Fare

It cost £5.

[Source: m.mbox, message 1. Some characters had no known encoding, and
may be wrong.]

========================================================================
Letter 4: Undated
From: Bob <bob@example.org>
Subject: Home safe

[No words of its own.]

[Source: m.mbox, message 2.]
