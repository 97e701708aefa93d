From: mama@example.org

Bàbá dé.
