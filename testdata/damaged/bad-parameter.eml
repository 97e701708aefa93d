From: mama@example.org
Content-Type: text/plain; name*

Baba
