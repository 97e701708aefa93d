From: tunde@example.org
Subject: Farm
Content-Type: text/plain; charset=utf-8

Mo lo si oko.
