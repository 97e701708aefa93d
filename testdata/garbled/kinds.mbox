From family Sat Mar 14 09:00:00 2026
From: Màmá <iya@example.org>
Subject: Garbled
Content-Type: text/plain; charset=utf-8

Ã“ ti dÃ©.

From family Sat Mar 14 09:00:00 2026
From: Màmá <iya@example.org>
Subject: Quoted
Content-Type: text/plain; charset=utf-8

Bàbá ti dé.

> Ã“ ti dÃ©.

From family Sat Mar 14 09:00:00 2026
From: Màmá <iya@example.org>
Subject: Latin
Content-Type: text/plain; charset=iso-8859-1
Content-Transfer-Encoding: quoted-printable

=ABB=E0b=E1=BB ti d=E9.

=A9 2026

From family Sat Mar 14 09:00:00 2026
From: Màmá <iya@example.org>
Subject: Underdot
Content-Type: text/plain; charset=utf-8

Mo ra áº¹ja.
