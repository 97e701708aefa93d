From family Sat Mar 14 09:00:00 2026
From: mama@example.org
Subject: A space before a quote
Content-Type: text/plain; charset=utf-8; format=flowed
Content-Transfer-Encoding: quoted-printable

R=C3=A1r=C3=A1=20
> Mo ra =C3=B2k=C3=B2=20
> n=C3=A1=C3=A0.
=C3=93=20
d=C3=A9.

From family Sat Mar 14 09:00:00 2026
From: mama@example.org
Subject: A stuffed line in the middle of a word
Content-Type: text/plain; charset=utf-8; format=flowed; delsp=yes
Content-Transfer-Encoding: quoted-printable

B=C3=A0=20
 b=C3=A1=20
  d=C3=A9.
