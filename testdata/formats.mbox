From a@example.org Wed Mar  3 23:30:00 2004
Content-Type: text/html

<html><head><style>p { margin: 0 }</style></head><body><![odd]>
<p>Fish &amp;
<b>chips</b>.</p><div>Love,<br>Ann</div>
<blockquote style="border:none">A verse.</blockquote>
<blockquote type="cite">Lunch?<blockquote>Hungry.</blockquote></blockquote>

From a@example.org Wed Mar  3 23:30:00 2004
Content-Type: multipart/alternative; boundary=b

--b
Content-Type: text/html

<p>The HTML form</p>
--b
Content-Type: text/plain; format=flowed; delsp=yes

> Is it  
> far?
Not ve 
ry.
-- 
Ann
--b--

From a@example.org Wed Mar  3 23:30:00 2004
Content-Type: multipart/mixed; boundary=b

--b

Look at this.
--b
Content-Type: message/rfc822

From: Joe <joe@example.org>
Subject: News

It's a girl!
--b--

From a@example.org Wed Mar  3 23:30:00 2004
Content-Type: multipart/alternative; boundary=a

--a

Look at this.
--a
Content-Type: multipart/mixed; boundary=b

--b
Content-Type: text/html

Look at <b>this</b>.
--b
Content-Type: message/rfc822

From: Joe <joe@example.org>
Subject: News

It's a girl!
--b--
--a--

From a@example.org Wed Mar  3 23:30:00 2004
Content-Type: multipart/mixed; boundary=b

--b

Look at this.
--b
Content-Type: message/rfc822
Content-Transfer-Encoding: base64

RnJvbTogSm9lIDxqb2VAZXhhbXBsZS5vcmc+ClN1YmplY3Q6IE5ld3MKCkl0J3MgYSBnaXJsIQ==
--b--

From a@example.org Wed Mar  3 23:30:00 2004
Content-Type: text/enriched

<excerpt>Any news?</excerpt>We <color><param>red</param>sold</color> the
farm & the barn.


Mom <<mom@example.org>

From a@example.org Wed Mar  3 23:30:00 2004
Content-Type: text/html

<blockquote style='border:none;border-left:solid #CCCCCC 1.0pt'>Lunch?</blockquote>Yes.
