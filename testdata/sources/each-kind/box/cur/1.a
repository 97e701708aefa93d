From: Màmá <iya@example.org>
Subject: Car
Date: Sat, 14 Mar 2026 23:30:00 -0500
Content-Type: text/plain; charset=utf-8

Bàbá ra ọkọ̀ tuntun.
