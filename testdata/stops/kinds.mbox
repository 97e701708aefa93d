From family Sat Mar 14 09:00:00 2026
From: Màmá <iya@example.org>
Subject: Bold
Content-Type: text/plain; charset=utf-8

*Ẹ kú àárọ̀ o, ọmọ mi ọ̀wọ́n!* Mo ra oko.

From family Sat Mar 14 09:00:00 2026
From: Màmá <iya@example.org>
Subject: Stop
Content-Type: text/plain; charset=utf-8

Ẹ kú àárọ̀ o, ọmọ mi ọ̀wọ́n.Mo ra oko.

From family Sat Mar 14 09:00:00 2026
From: Màmá <iya@example.org>
Subject: Dots
Content-Type: text/plain; charset=utf-8

Ẹ kú àárọ̀ o, ọmọ mi ọ̀wọ́n...Mo ra oko.

From family Sat Mar 14 09:00:00 2026
From: Màmá <iya@example.org>
Subject: Emoji
Content-Type: text/plain; charset=utf-8

Ẹ kú àárọ̀ o, ọmọ mi ọ̀wọ́n!😊Mo ra oko.

From family Sat Mar 14 09:00:00 2026
From: Màmá <iya@example.org>
Subject: Title
Content-Type: text/plain; charset=utf-8

Mo ri Dr.Ade ni oja.

From family Sat Mar 14 09:00:00 2026
From: Màmá <iya@example.org>
Subject: Address
Content-Type: text/plain; charset=utf-8

Mo ko iwe si ade.Ojo@example.org ni ana.

From family Sat Mar 14 09:00:00 2026
From: Màmá <iya@example.org>
Subject: Comma
Content-Type: text/plain; charset=utf-8

Mo ra ata (o dun!), mo si ra eja.
