From: mama@example.org
Subject: First
Date: someday

Baba
