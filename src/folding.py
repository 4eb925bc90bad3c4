"""The Python side of folding.stet."""
from __future__ import annotations

import unicodedata

# Letters that Unicode doesn't decompose, but that ASCII-only systems write this way.
PLAIN_LETTERS = str.maketrans({"ø": "o", "ł": "l", "đ": "d", "ð": "d", "ı": "i", "æ": "ae", "œ": "oe", "þ": "th"})

# Removed before normalizing, which would turn the last of these into a space and an accent.
NO_APOSTROPHES = str.maketrans("", "", "'`\u2018\u2019\u02bb\u02bc\u00b4")


def fold(names: list[str]) -> list[str]:
    return [fold_name(name) for name in names]


def fold_name(name: str) -> str:
    caseless = unicodedata.normalize("NFKD", name.translate(NO_APOSTROPHES)).casefold()
    kept = []
    for char in unicodedata.normalize("NFKD", caseless).translate(PLAIN_LETTERS):
        category = unicodedata.category(char)
        # In most other scripts a mark is a vowel, or makes another letter, so it has to stay.
        is_latin_accent = category.startswith("M") and bool(kept) and kept[-1].isascii()
        if is_latin_accent or category == "Cf":
            continue
        # Cn is a character that's newer than this Python, which may well be a letter.
        is_kept = category[0] in "LMN" or category in ("Co", "Cn") or char == ","
        kept.append(char if is_kept else " ")
    return unicodedata.normalize("NFC", " ".join("".join(kept).split()))
