From family Sat Mar 14 09:00:00 2026
From: tunde@example.org
Subject: Fish
Content-Type: text/plain; charset=utf-8

Mo ra eja.

From family Sat Mar 14 09:00:00 2026
From: Màmá <iya@example.org>
Subject: Re: Tone marks
Content-Type: text/plain; charset=utf-8

Mo ra ẹja. Mo ra ata.
