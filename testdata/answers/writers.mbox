From family Sat Mar 14 09:00:00 2026
From: mama@example.org
Subject: News
Content-Type: text/plain; charset=utf-8

Bàbá ti dé ní àná.

From family Sat Mar 14 09:00:00 2026
From: Tunde <tunde@example.org>
Subject: News
Content-Type: text/plain; charset=utf-8

O dabo. Baba ti de. Mu owo wa fun mi.

From family Sat Mar 14 09:00:00 2026
From: bisi@example.org
Subject: News
Content-Type: text/plain; charset=utf-8

Mo ra oko. Thank you for the gift.

From family Sat Mar 14 09:00:00 2026
From: TUNDE@example.org
Subject: Again
Content-Type: text/plain; charset=utf-8

O dabo! Baba ti lo.

From family Sat Mar 14 09:00:00 2026
Subject: News
Content-Type: text/plain; charset=utf-8

Ko si wahala.
