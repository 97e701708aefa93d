From: mama@example.org
Subject: HTML
Content-Type: text/html

<html><head><title>Title</title><style>p { color: red }</style></head>
<p>&#x1ECC;k<b>&#7885;</b>&#768;
  ti d&eacute;.</p>
