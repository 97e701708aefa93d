From: mama@example.org
Subject: UTF-16
Content-Type: text/plain; charset=utf-16
Content-Transfer-Encoding: base64

//7MHmsAzR4AAyAAdABpACAAZADpAC4A
