Not mail
