From: Tunde <tunde@example.org>
Subject: Re: Tone marks
Content-Type: text/plain; charset=utf-8

> > Mu owo wa fun iyawo mi.
Mú owó wá fún ìyàwó mi.
