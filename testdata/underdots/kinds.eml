From: mama@example.org
Subject: News
Content-Type: text/plain; charset=utf-8

Şé o ti dé? Șé o wà nílé? S̱é o rí i? Ṣé o gbọ́? Kí ni o şe ní àná? Mo se oúnjẹ ní ilé.
