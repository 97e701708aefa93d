From: mama@example.org
Subject: Second
Content-Type: text/plain; charset=iso-8859-1
Content-Transfer-Encoding: quoted-printable

B=E0b=E1
