From: mama@example.org

Not to be read
