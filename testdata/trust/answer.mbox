From family Sat Mar 14 09:00:00 2026
From: tunde@example.org
Subject: Home
Content-Type: text/plain; charset=utf-8

Mo ti de.

From family Sat Mar 14 09:00:00 2026
From: Màmá <iya@example.org>
Subject: Re: Tone marks
Content-Type: text/plain; charset=utf-8

> Mo ti de.

Mo ti dé.
