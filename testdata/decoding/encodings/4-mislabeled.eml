From: mama@example.org
Subject: Mislabeled
Content-Type: text/plain; charset=iso-8859-1

Ọkọ̀ ti dé.
