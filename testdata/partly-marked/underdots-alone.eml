From: mama@example.org
Subject: News
Content-Type: text/plain; charset=utf-8

Màmá ti dé ní àná. Mo fẹ ra ọkọ tuntun. Bàbá ra ẹja.
