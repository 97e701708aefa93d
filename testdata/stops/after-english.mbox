From family Sat Mar 14 09:00:00 2026
From: Màmá <iya@example.org>
Subject: News
Content-Type: text/plain; charset=utf-8

Mo ti dé. Mu owo wa.

From family Sat Mar 14 09:00:00 2026
From: tunde@example.org
Subject: Photos
Content-Type: text/plain; charset=utf-8

Thank you so much for the lovely photos!😊 Mo ra oko ni oja.
