From: ‪Mama‬ <mama@example.org>
Subject: News
Content-Type: text/plain; charset=utf-8

Bàbá ti dé ní àná.‎ Mo ra ẹja.
