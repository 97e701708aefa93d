From family Sat Mar 14 09:00:00 2026
From: mama@example.org
Subject: News
Content-Type: text/plain; charset=utf-8

Ọkọ Bísí ti dé láti Èkó.

From family Sat Mar 14 09:00:00 2026
From: Tunde <tunde@example.org>
Subject: News
Content-Type: text/plain; charset=utf-8

Baba ti ra oko tuntun. A maa lo si oko ni ola.

From family Sat Mar 14 09:00:00 2026
From: Tunde <tunde@example.org>
Subject: Re: Tone marks
Content-Type: text/plain; charset=utf-8

On Monday, Sam wrote:
> Please type each of these again, with all of its marks.
>
> > Baba ti ra oko tuntun.

Bàbá ti ra ọkọ̀ tuntun!

> > A maa lo si oko ni ola.

A máa lọ sí oko ní ọ̀la.
