From: tunde@example.org
Subject: News
Content-Type: text/plain; charset=utf-8
Content-Transfer-Encoding: 8-bit

Bàbá ti dé ní ilé.
