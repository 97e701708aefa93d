From: Màmá <iya@example.org>
Subject: Car
Content-Transfer-Encoding: base64
Content-Type: text/html; charset=utf-8

PHA+QsOgYsOhIHJhIDxzPsOya8OyPC9zPiA8Yj7hu408L2I+a+G7jcyAIHR1bnR1bi48L3A+PGJs
b2NrcXVvdGU+QsOgYsOhIHJhIG9rw7MgdHVudHVuLjwvYmxvY2txdW90ZT4=
