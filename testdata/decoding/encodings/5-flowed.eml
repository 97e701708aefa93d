From: mama@example.org
Subject: Flowed
Content-Type: text/plain; charset=utf-8; format=flowed; delsp=yes

Ọk 
ọ̀ ti  
dé.
