From family Sat Mar 14 09:00:00 2026
From: mama@example.org
Subject: Both forms
Content-Type: multipart/alternative; boundary=b

--b
Content-Type: text/html; charset=utf-8

<p>Ọkọ̀ ni, in HTML.</p>
--b
Content-Type: text/plain; charset=utf-8

Ọkọ̀ ni.

> Ókò ni?
--b--

From family Sat Mar 14 09:00:00 2026
From: mama@example.org
Subject: HTML only
Content-Type: text/html; charset=utf-8

<div>Rárá,<br>ọmọ mi.</div><blockquote>Ókò <blockquote>x</blockquote> ni?</blockquote><div>Ọkọ̀ ni.</div>
