From family Sat Mar 14 09:00:00 2026
From: mama@example.org
Subject: A space after the label
Content-Type: text/plain; charset=utf-8
Content-Transfer-Encoding: quoted-printable 

B=C3=A0b=C3=A1 d=C3=A9.

From family Sat Mar 14 09:00:00 2026
From: mama@example.org
Subject: A comment after the label
Content-Type: text/plain; charset=utf-8
Content-Transfer-Encoding: BASE64 (text)

QsOgYsOhIGTDqS4=

From family Sat Mar 14 09:00:00 2026
From: mama@example.org
Subject: A space after a soft break
Content-Type: text/plain; charset=utf-8
Content-Transfer-Encoding: quoted-printable

B=C3=A0= 
b=C3=A1 d=C3=A9.

From family Sat Mar 14 09:00:00 2026
From: mama@example.org
Subject: A header that lost
its indent
Content-Type: text/plain; charset=utf-8
Content-Transfer-Encoding: quoted-printable

B=C3=A0b=C3=A1 d=C3=A9.

From family Sat Mar 14 09:00:00 2026
From: mama@example.org
Subject: Encrypted
Content-Type: application/pkcs7-mime; smime-type=enveloped-data
Content-Transfer-Encoding: base64

MIAGCSqGSIb3DQEHA6CAMIACAQAx

