$ untangle m.mbox --min-words 6
FAMILY LETTERS

1 letter.
Left out: 3 letters.

========================================================================
Letter 1: Wednesday, 3 March 2004
From: Margaret Hale <mom@example.org>
To: Ann Hale <ann@example.org>
Subject: Snow

Ann,

It snowed :-)

Love,
Mom

[Source: m.mbox, message 3. Left out: signature 1.]

========================================================================
Recurring signatures, left out of the letters

[Signature 1]
--
Margaret Hale
12 Elm Street
Dayton, Ohio
