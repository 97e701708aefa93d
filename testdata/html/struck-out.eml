From: mama@example.org
Content-Type: text/html; charset=utf-8

<p>Mo rí <s>òkò</s><b>ọkọ̀</b> náà.</p>
