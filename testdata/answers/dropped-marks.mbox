From family Sat Mar 14 09:00:00 2026
From: Tunde <tunde@example.org>
Subject: News
Content-Type: text/plain; charset=utf-8

Mo ri ọkọ. Mo ra eja.

From family Sat Mar 14 09:00:00 2026
From: Tunde <tunde@example.org>
Subject: Re: Tone marks
Content-Type: text/plain; charset=utf-8

Mo rí òkò. Mo ra ẹja.
