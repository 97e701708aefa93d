From family Sat Mar 14 09:00:00 2026
From: Màmá <iya@example.org>
Subject: Home
Content-Type: text/plain; charset=utf-8

Mo ti dé. Thank you for the gift.

> Se e ti de ile?

From family Sat Mar 14 09:00:00 2026
From: baba@example.org
Subject: Gone
Content-Type: text/plain; charset=utf-8

Ó ti lọ.

From family Sat Mar 14 09:00:00 2026
From: tunde@example.org
Subject: Hello
Content-Type: text/plain; charset=utf-8

Mo ti de ile.
