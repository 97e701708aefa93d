From: Màmá <iya@example.org>
Subject: Garbled
Content-Type: text/html; charset=utf-8

<p>Mo ti w&Atilde;&nbsp;</p>
