From: mama@example.org
Subject: Quoted
Content-Type: text/plain; charset=utf-8
Content-Transfer-Encoding: quoted-printable

=E1=BB=8Ck=E1=BB=8D=
=CC=80 ti d=C3=A9.
