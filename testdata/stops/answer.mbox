From family Sat Mar 14 09:00:00 2026
From: tunde@example.org
Subject: News
Content-Type: text/plain; charset=utf-8

Mo ri oko naa.

From family Sat Mar 14 09:00:00 2026
From: tunde@example.org
Subject: Re: Tone marks
Content-Type: text/plain; charset=utf-8

Mo rí ọkọ̀ náà.🙏 Ó dàbọ̀.
