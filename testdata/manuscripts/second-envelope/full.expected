$ untangle m.mbox
FAMILY LETTERS

3 letters.

========================================================================
Letter 1: Wednesday, 3 March 2004
From: Mom <mom@example.org>
Subject: Hello

Here is a photograph.

[Source: m.mbox, message 1. Attached, and not printed: lake.jpg.]

========================================================================
Letter 2: Thursday, 4 March 2004
From: Ann <ann@example.org>
Subject: Baby

It is a girl!

[Source: m.mbox, message 2.]

========================================================================
Letter 3: Friday, 5 March 2004
From: Bob <bob@example.org>
Subject: Visit

We will drive to Albany.
From there we take the train.

[Source: m.mbox, message 3.]
