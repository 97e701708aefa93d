From family Sat Mar 14 09:00:00 2026
From: Màmá <iya@example.org>
Subject: News
Content-Type: text/plain; charset=utf-8

Bàbá ra ọkọ` tuntun ní Ìbàdàn. Mo fi ọkọ´ ṣiṣẹ´ títí di alẹ´.

From family Sat Mar 14 09:00:00 2026
From: baba@example.org
Subject: Home
Content-Type: text/plain; charset=utf-8

Bàbá wà n`ílé.
