From: mama@example.org
Subject: News
Content-Type: text/plain; charset=utf-8

Mo rí ǫmǫ náà.
