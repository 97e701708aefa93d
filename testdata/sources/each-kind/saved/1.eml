From: Màmá <iya@example.org>
Subject: Hoe
Content-Type: text/plain; charset=utf-8

Mo rí ọkọ́ náà.
