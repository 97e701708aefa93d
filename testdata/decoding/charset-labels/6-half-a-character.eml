From: mama@example.org
Content-Type: text/plain; charset=utf-7

Baba +2D0-
