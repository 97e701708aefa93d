From: mama@example.org
Subject: News
Content-Type: text/plain; charset=utf-8

Bàbá ra ọkọ̀ tuntun ní àná. Ọkọ Bísí ti de.
