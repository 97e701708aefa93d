From family Sat Mar 14 09:00:00 2026
From: Màmá <mama@example.org>
Date: 14 Mar 2026 09:00:00 +0100
Subject: Ìròyìn ilé
Content-Type: text/plain; charset=utf-8

Ẹ kú àárọ̀, ọmọ mi. Ṣé àlàáfíà ni?

Bàbá ra ọkọ̀ tuntun ní Ìbàdàn. Ó máa wa ọkọ̀ náà lọ sí oko ní ọ̀la.
Ọkọ Bísí ti dé láti Èkó.

From family Sat Mar 14 09:00:00 2026
From: Bàbá <baba@example.org>
Date: 2 Apr 2026 09:00:00 +0100
Subject: Oko
Content-Type: text/plain; charset=utf-8

Mo lọ sí oko ní àná. Mo fi ọkọ́ ṣiṣẹ́ títí di alẹ́.
Owó ọjà ti pọ̀ jù. Fọ ọwọ́ rẹ kí o tó jẹun.

From family Sat Mar 14 09:00:00 2026
From: Tunde <tunde@example.org>
Date: 9 May 2026 09:00:00 +0100
Subject: Weekend
Content-Type: text/plain; charset=utf-8

Hello Sam, here is some practice for you.

Baba ti ra oko tuntun. A maa lo si oko ni ola.
Mu owo wa fun iyawo mi.

