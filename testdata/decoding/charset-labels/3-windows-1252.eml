From: mama@example.org
Content-Type: text/plain; charset=windows-1252
Content-Transfer-Encoding: base64

QuBi4SBk6S4K
