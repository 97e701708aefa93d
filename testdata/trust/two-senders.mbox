From family Sat Mar 14 09:00:00 2026
From: Màmá <iya@example.org>
Subject: Home
Content-Type: text/plain; charset=utf-8

Mo ti dé.

From family Sat Mar 14 09:00:00 2026
From: baba@example.org
Subject: Money
Content-Type: text/plain; charset=utf-8

A ti gba owó.

From family Sat Mar 14 09:00:00 2026
From: tunde@example.org
Subject: Gone
Content-Type: text/plain; charset=utf-8

Ó ti lọ.
