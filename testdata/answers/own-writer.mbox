From family Sat Mar 14 09:00:00 2026
From: Tunde <tunde@example.org>
Subject: News
Content-Type: text/plain; charset=utf-8

Mo ri oko naa.

From family Sat Mar 14 09:00:00 2026
From: mama@example.org
Subject: Re: Tone marks
Content-Type: text/plain; charset=utf-8

Mo rí ọkọ̀ náà.

From family Sat Mar 14 09:00:00 2026
From: TUNDE@example.org
Subject: Re: Tone marks
Content-Type: text/plain; charset=utf-8

Mo ri ọkọ́ naa.
