From: mama@example.org
Subject: Words that only the layout keeps apart
Content-Type: text/html; charset=utf-8

<dl><dt>ọkọ̀</dt><dd>ọkọ́</dd></dl>ilé<center>ọjà</center>owó<section>ọwọ́</section>
<table><caption>Èkó</caption></table>Ó dé<img src="smile.png">lánàá, <b>Bà</b><span>bá</span>.
