From family Sat Mar 14 09:00:00 2026
From: =?utf-8?q?M=1B[2Jama?=
Subject: =?utf-8?q?O=1B[2J=E2=80=AEko?=
Content-Type: text/plain; charset=utf-8
Content-Transfer-Encoding: quoted-printable

B=C3=A0b=C3=A1 =1B =E2=80=AE d=C3=A9. Ba=E2=80=AEba =1B ra.
