From family Sat Mar 14 09:00:00 2026
From: mama@example.org
Subject: Escaped
Content-Type: text/plain; charset=utf-8

>From Grandma: Bàbá dé.

From family Sat Mar 14 09:00:00 2026
From: mama@example.org
Subject: Not escaped
Content-Type: text/plain; charset=utf-8

Ó dé.

From Grandma: Bàbá dé.

