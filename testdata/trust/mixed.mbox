From family Sat Mar 14 09:00:00 2026
From: Màmá <iya@example.org>
Subject: News
Content-Type: text/plain; charset=utf-8

Baba ti ra oko tuntun. Mo ra ẹja. Mo ti dé.
