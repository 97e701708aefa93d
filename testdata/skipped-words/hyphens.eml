From: Màmá <iya@example.org>
Subject: School
Content-Type: text/plain; charset=utf-8

Ó wà ní ilé-ẹkọ´ àti ọjà-?ba pẹ̀lú ìwé-à*gbà*do.
