$ untangle m.mbox --years 2010
FAMILY LETTERS

4 letters, including 2 rescued from quotations.
Left out: 2 letters.

========================================================================
Letter 1 (RESCUED, BACKGROUND): Sunday, 15 August 2004
From: Margaret Hale <mom@example.org>
To: Ann Hale <ann@example.org>
Subject: The well

The well ran dry in August, so we hauled water from town.

[Source: rescued from a quotation in letter 2 (m.mbox, message 2). The
original wasn't found, so this may be only part of it. It was introduced
as "---------- Forwarded message ---------- From: Margaret Hale
<mom@example.org> Date: Sun, Aug 15, 2004 at 4:00 PM Subject: The well
To: Ann Hale <ann@example.org>".]

========================================================================
Letter 2: Monday, 1 March 2010
From: Ann Hale <ann@example.org>
To: Rose Park <rose@example.net>
Subject: Fwd: The well

This is the story that I told you about.

[Source: m.mbox, message 2. It quotes letter 1.]

========================================================================
Letter 3 (RESCUED): Undated
From: Bob

The barn roof came down in the storm, but nobody was hurt.

[Source: rescued from a quotation in letter 4 (m.mbox, message 3). The
original wasn't found, so this may be only part of it. It was introduced
as "Bob wrote:". Its date isn't known, so it's placed before the first
letter that quotes it.]

========================================================================
Letter 4: Tuesday, 2 March 2010
From: Ann Hale <ann@example.org>
To: Bob Hale <bob@example.org>
Subject: Re: Roof

I will help to pay for it.

[Source: m.mbox, message 3. It quotes letter 3.]
