From family Sat Mar 14 09:00:00 2026
From: Màmá <iya@example.org>
Subject: News
Content-Type: text/plain; charset=iso-8859-1
Content-Transfer-Encoding: quoted-printable

B=C3=A0b=C3=A1 ti d=C3=A9 l=C3=A1ti =C3=8Cb=C3=A0d=C3=A0n.

=A9 2026

From family Sat Mar 14 09:00:00 2026
From: baba@example.org
Subject: Home
Content-Type: text/plain; charset=utf-8

Bàbá ti dé.
