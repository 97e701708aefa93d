This is not mail.
