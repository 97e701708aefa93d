From: mama@example.org
Subject: News
Content-Type: text/plain; charset=utf-8
Content-Transfer-Encoding: quoted_printable

B=C3=A0b=C3=A1 ti d=C3=A9 n=C3=AD il=C3=A9.
