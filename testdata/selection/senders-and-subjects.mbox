From family Sat Mar 14 09:00:00 2026
From: Màmá <iya@example.org>
Subject: Ìròyìn ilé
Content-Type: text/plain; charset=utf-8

Bàbá ra ọkọ̀ tuntun. Mo rí ọkọ̀ náà. Mo fi ọkọ́ ṣiṣẹ́.

From family Sat Mar 14 09:00:00 2026
From: Màmá <iya@example.org>
Subject: Stone
Content-Type: text/plain; charset=utf-8

Ó fi òkò sílẹ̀.

From family Sat Mar 14 09:00:00 2026
From: tunde@example.org
Subject: Ilé
Content-Type: text/plain; charset=utf-8

Ó fi ọkọ̀ sílẹ̀.

