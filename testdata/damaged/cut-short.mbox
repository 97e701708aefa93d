From family Sat Mar 14 09:00:00 2026
From: mama@example.org
Subject: Base64 that stops before a tone
Content-Type: text/plain; charset=utf-8
Content-Transfer-Encoding: base64

w5MgcsOtIOG7jWvhu43

From family Sat Mar 14 09:00:00 2026
From: mama@example.org
Subject: A part that stops before a tone
Content-Type: multipart/alternative; boundary=b

--b
Content-Type: text/plain; charset=utf-8

Ó rí ọkọ

From family Sat Mar 14 09:00:00 2026
From: mama@example.org
Subject: Only the attachment is cut
Content-Type: multipart/mixed; boundary=b

--b
Content-Type: text/plain; charset=utf-8

Ó rí ọkọ̀.
--b
Content-Type: image/png
Content-Transfer-Encoding: base64

iVBORw0

