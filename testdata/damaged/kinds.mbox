From family Sat Mar 14 09:00:00 2026
From: "Tunde <@
Date: 9 May 2026 09:00:00 +0100
Subject: Damaged
Content-Type: text/plain; charset=utf-8
Content-Transfer-Encoding: quoted-printable

B=E0ba

From family Sat Mar 14 09:00:00 2026
From: "Tunde <@
Date: 9 May 2026 09:00:00 +0100
Subject: Damaged
Content-Type: text/plain; charset=runes

Baba

From family Sat Mar 14 09:00:00 2026
From: "Tunde <@
Date: 9 May 2026 09:00:00 +0100
Subject: Damaged
Content-Type: text/plain; charset=utf-8
Content-Transfer-Encoding: base64

QmF!iYQ==

From family Sat Mar 14 09:00:00 2026
From: "Tunde <@
Date: 9 May 2026 09:00:00 +0100
Subject: Damaged
Content-Type: multipart/mixed; boundary=lost

Baba

From family Sat Mar 14 09:00:00 2026
From: "Tunde <@
Date: 9 May 2026 09:00:00 +0100
Subject: Damaged
Content-Type: text/plain; charset=utf-8

Baba

