From: mama@example.org
Content-Type: text/plain; charset=utf-8; format=flowed; delsp=yes
Content-Transfer-Encoding: base64

QsOgIA0KYsOhIGTDqS4NCg==
