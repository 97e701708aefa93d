From family Sat Mar 14 09:00:00 2026
From: mama@example.org
Subject: Spaces after a flowed heading
Content-Type: text/plain; charset=utf-8; format=flowed

Rárá o.

-----Original Message----- 
From: Sam 
Sent: Monday, March 2, 2026 
Subject: Oko 

Mo ra òkò náà.

From family Sat Mar 14 09:00:00 2026
From: mama@example.org
Subject: A quote on the line that introduces it
Content-Type: text/plain; charset=utf-8

Rárá o.

  On Mon, 2 Mar 2026 at 10:00, Sam<sam@example.org> wrote:   Mo ra òkò náà.

From family Sat Mar 14 09:00:00 2026
From: mama@example.org
Subject: A no-break space
Content-Type: text/plain; charset=utf-8

Rárá o.

On Mon, 2 Mar 2026 at 10:00, Sam wrote: 

Mo ra òkò náà.

From family Sat Mar 14 09:00:00 2026
From: mama@example.org
Subject: Bold headers
Content-Type: text/plain; charset=utf-8

Rárá o.

*From:* Sam
*Sent:* Monday

Mo ra òkò náà.

From family Sat Mar 14 09:00:00 2026
From: mama@example.org
Subject: A wrapped sender
Content-Type: text/plain; charset=utf-8

Rárá o.

From: family-bounces@example.org [mailto:family-bounces@example.org] On
Behalf Of Sam
Sent: Monday

Mo ra òkò náà.

From family Sat Mar 14 09:00:00 2026
From: mama@example.org
Subject: A wrapped introduction
Content-Type: text/plain; charset=utf-8

Rárá o.

On Mon, 2 Mar 2026 at 10:00, Sam Adébayò <sam@example.org>
wrote:

> Mo ra òkò náà.

From family Sat Mar 14 09:00:00 2026
From: mama@example.org
Subject: Preformatted HTML
Content-Type: text/html; charset=utf-8

<pre>Rárá o.

&gt; Mo ra òkò náà.
</pre>

