From family Sat Mar 14 09:00:00 2026
From: Tunde <tunde@example.org>
Subject: News
Content-Type: text/plain; charset=utf-8

Baba ti ra oko tuntun. Mo ra eja.

From family Sat Mar 14 09:00:00 2026
From: mama@example.org
Subject: Re: Tone marks
Content-Type: text/plain; charset=utf-8

Baba ti ra ọkọ̀ tuntun. Mo ra ẹja.
