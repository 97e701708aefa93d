From: mama@example.org
Content-Type: text/plain; charset=iso-8859-1

Bàbá wà n’ílé.
