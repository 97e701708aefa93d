From family Sat Mar 14 09:00:00 2026
From: Màmá <iya@example.org>
Subject: Food
Content-Type: text/plain; charset=utf-8

Ṣé o ti jẹun?

From family Sat Mar 14 09:00:00 2026
From: baba@example.org
Subject: Gone
Content-Type: text/plain; charset=utf-8

Ó ti lọ.
