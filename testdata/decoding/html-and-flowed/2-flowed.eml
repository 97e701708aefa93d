From: tunde@example.org
Subject: Hoe
Content-Type: text/plain; charset=utf-8; format=flowed; delsp=yes

Mo rí ọ 
kọ́ náà.
