From ann@example.org Wed Mar  3 10:00:00 2004
From: ann@example.org
To: Grandma, =?utf-8?Q?Hale=2C?=
 =?utf-8?Q?_Ren=C3=A9e?= <renee@example.org>
Cc: =?utf-8?Q?Zo=C3=AB?= <zoe@example.org>

Hello.
