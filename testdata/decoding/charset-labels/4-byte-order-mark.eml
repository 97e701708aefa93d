From: mama@example.org
Content-Type: text/plain; charset=utf-8

Bàbá dé.
