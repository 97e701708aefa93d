From: mama@example.org
Content-Type: text/html; charset=utf-8

<p>Ó dé.</p><img alt="òkò" src="data:image/png;base64,iVBORw0
