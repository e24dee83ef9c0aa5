#!/usr/bin/env python3
"""Checks that $PROGRAM takes each of A to Z "with" a mark for that letter, and for no other.

This goes by the characters' names in Unicode, which Python has and Stet doesn't.
"""
import os
import re
import string
import subprocess
import sys
import unicodedata

# "D WITH SMALL LETTER Z" and the like are two letters.
MARKED = re.compile(
    r"(?:LATIN (?:SMALL|CAPITAL) LETTER|MODIFIER LETTER (?:SMALL|CAPITAL)) ([A-Z]) WITH (?!SMALL LETTER)"
)

# These came after Unicode 14, so an older Python has no names for them.
plain_letters = dict(zip("\ua7cc\ua7cd\U0001df25\U0001df26\U0001df27\U0001df28\U0001df29\U0001df2a", "ssdlnrst"))
for code in range(sys.maxunicode + 1):
    if found := MARKED.match(unicodedata.name(chr(code), "")):
        plain_letters[chr(code)] = found[1].lower()
assert len(plain_letters) > 700

with open("riders", "w") as file:
    file.write("rider Bo\nhome 1\nwork 2\n")

lines = ["junction 1 Zuid", "junction 2 Noord"]
lines += [f"link 1 <-> 2: 100 m, ferry Sa{letter}a" for letter in string.ascii_lowercase]


def is_refused(line, like):
    with open("map", "w", encoding="utf-8") as file:
        file.write("\n".join([*lines, line]))
    command = [os.environ["PROGRAM"], "map", "riders"]
    done = subprocess.run(command, capture_output=True, encoding="utf-8", timeout=60)
    return (
        (done.returncode, done.stdout) == (1, "")
        and done.stderr.startswith(f"strips: map:{len(lines) + 1}: ")
        and f" like {like}" in done.stderr
    )


missed = [
    marked
    for marked, plain in plain_letters.items()
    for line in [f"link 2 -> 1: 100 m, ferry Sa{marked}a", f"group Sa{marked}a: Saaa"]
    if not is_refused(line, like=f"ferry Sa{plain}a")
]
assert not missed, f"{len(set(missed))} letters get past the check: {''.join(sorted(set(missed)))}"
