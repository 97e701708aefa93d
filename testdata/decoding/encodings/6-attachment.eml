From: mama@example.org
Subject: Parts
Content-Type: multipart/mixed; boundary=b

--b
Content-Type: text/plain; charset=utf-8

Ọkọ̀ ti dé.
--b
Content-Type: text/plain; charset=utf-8
Content-Disposition: attachment; filename=a.txt

Attached.
--b
Content-Type: message/rfc822

From: sam@example.org

Enclosed.
--b--
