$ untangle m.mbox --family family.txt --years 2004
FAMILY LETTERS

3 letters, including 2 rescued from quotations.
Left out: 3 letters.

========================================================================
Letter 1 (RESCUED): Undated
From: Bob

The brown cow had her calf last night, and it needs a name.

[Source: rescued from a quotation in letter 2 (m.mbox, message 1). The
original wasn't found, so this may be only part of it. It was introduced
as "Bob wrote:". Its date isn't known, so it's placed before the first
letter that quotes it.]

========================================================================
Letter 2: Saturday, 10 April 2004
From: Ann
To: Bob Hale <bob@example.org>
Subject: Re: Calf

Call her Daisy.

[Source: m.mbox, message 1. It quotes letter 1.]

========================================================================
Letter 3 (RESCUED): Sunday, 15 August 2004
From: Mom
To: Ann
Subject: The well

The well ran dry in August, so we hauled water from town.

[Source: rescued from a quotation in a message that's left out (m.mbox,
message 2). The original wasn't found, so this may be only part of it.
It was introduced as "---------- Forwarded message ---------- From:
Margaret Hale <mom@example.org> Date: Sun, Aug 15, 2004 at 4:00 PM
Subject: The well To: Ann Hale <ann@example.org>".]
