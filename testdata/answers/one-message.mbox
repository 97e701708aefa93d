From family Sat Mar 14 09:00:00 2026
From: Tunde <tunde@example.org>
Subject: News
Content-Type: text/plain; charset=utf-8

Mo ra eja. O dabo. Mu owo wa fun mi. Ko si wahala. Baba ko lo sibe.

From family Sat Mar 14 09:00:00 2026
From: bisi@example.org
Subject: News
Content-Type: text/plain; charset=utf-8

E kaaro o.

From family Sat Mar 14 09:00:00 2026
From: Tunde <tunde@example.org>
Subject: Re: Tone marks
Content-Type: text/plain; charset=utf-8

Mú owó wá fún mi.
