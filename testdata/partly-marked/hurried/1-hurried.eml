From: mama@example.org
Subject: News
Content-Type: text/plain; charset=utf-8

Bàbá ti dé ní àná. Ó máa lọ sí ilé ní ọ̀la. Mo lo si oja pelu ọmọ.
