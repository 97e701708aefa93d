From family Sat Mar 14 09:00:00 2026
From: Màmá <iya@example.org>
Subject: Market
Content-Type: text/plain; charset=utf-8

Mo fẹ́ ra ata.

From family Sat Mar 14 09:00:00 2026
From: Màmá <iya@example.org>
Subject: Gone
Content-Type: text/plain; charset=utf-8

Bàbá ti lọ.

From family Sat Mar 14 09:00:00 2026
From: baba@example.org
Subject: Use
Content-Type: text/plain; charset=utf-8

Mo lò ó.
