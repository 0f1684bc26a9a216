$ untangle m.mbox
FAMILY LETTERS

2 letters.

========================================================================
Letter 1: Wednesday, 3 March 2004
From: Mom <mom@example.org>
To: Ann <ann@example.org>
Subject: Lake

We drove out to the lake on Sunday, and the ice was thick enough to walk
on, though your father would not try it until the dog had gone first.

[Source: m.mbox, message 1.]

========================================================================
Letter 2: Thursday, 4 March 2004
From: Ann <ann@example.org>
To: Mom <mom@example.org>
Subject: Re: Lake

Brave dog.

[Source: m.mbox, message 2. It quotes letter 1.]
