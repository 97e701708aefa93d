From: tunde@example.org
Subject: Money
Content-Type: text/plain; charset=utf-8

Mu owo wa. O dabo.
