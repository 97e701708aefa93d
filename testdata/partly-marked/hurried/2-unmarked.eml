From: tunde@example.org
Subject: News
Content-Type: text/plain; charset=utf-8

Mo lo si oja.
