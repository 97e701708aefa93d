From: mama@example.org
Subject: News
Content-Type: text/plain; charset=utf-8

‪Bàbá ra ọkọ̀‎ tuntun.‬ Mo lo si oja ni ana.
