From: mama@example.org
Subject: =?utf-8?b?4buMa+G7jcyA?=
Content-Type: text/plain; charset=utf-8
Content-Transfer-Encoding: base64

4buMa+G7jcyAIHRpIGTDqS4=
