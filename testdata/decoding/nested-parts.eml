From: Màmá <iya@example.org>
Subject: Parts
Content-Type: multipart/mixed; boundary=a

--a
Content-Type: multipart/alternative; boundary=b

--b
Content-Type: text/plain; charset=utf-8

Mo rí ọkọ̀ náà.
--b
Content-Type: text/html; charset=utf-8

<p>Mo rí òkò náà.</p>
--b--
--a
Content-Type: text/plain; charset=utf-8
Content-Disposition: attachment

Mo rí ọkọ́ náà.
--a--
