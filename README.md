# Tone Marks From Letters

Builds Yoruba reading cards from your own family's mail.
