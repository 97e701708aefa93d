"""The Python side of marks.stet."""
import unicodedata

from stet import Letter


def separate(word):
    letters = []
    for char in unicodedata.normalize("NFD", word):
        if letters and unicodedata.category(char).startswith("M"):
            letters[-1][1].append(char)
        else:
            letters.append((char, []))
    return [Letter(base, marks) for base, marks in letters]
