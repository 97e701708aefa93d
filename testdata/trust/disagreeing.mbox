From family Sat Mar 14 09:00:00 2026
From: tunde@example.org
Subject: News
Content-Type: text/plain; charset=utf-8

Mo ti ri oko.

From family Sat Mar 14 09:00:00 2026
From: Màmá <iya@example.org>
Subject: Re: Tone marks
Content-Type: text/plain; charset=utf-8

Mo ti rí oko.

From family Sat Mar 14 09:00:00 2026
From: baba@example.org
Subject: Re: Tone marks
Content-Type: text/plain; charset=utf-8

Mo ti rí ọkọ̀.
