#!/usr/bin/env python3
"""Compares reports that have plain brackets with a slow model, which has only the usual reports."""
import os
import random
import re
import subprocess
import sys
from pathlib import Path

rng = random.Random(1)
COLOR = "\x1b\\[[0-9;]*m"
NO_GAP = f"(?:{COLOR}|[\u2009\u0307])*"
RUN = f"[⟦\\[［](?:{NO_GAP}[⟦\\[［])+|[⟧\\]］](?:{NO_GAP}[⟧\\]］])+"


def run(*arguments, draft=""):
    command = [os.environ["PROGRAM"], *arguments]
    done = subprocess.run(command, input=draft.encode(), capture_output=True, timeout=60)
    return done.returncode, done.stdout.decode(), done.stderr.decode()


def spelled_out(brackets):
    return re.sub(r"(?<!\x1b)[\[\]［］]", lambda one: f"⟦U+{ord(one[0]):04X}⟧", brackets)


def model(report):
    """Spells out each square bracket that touches its like, until none does. The end of a mark
    doesn't count, and is kept apart by a space from any bracket that's left there."""
    report = re.sub(f"([\\]］]{NO_GAP})⟧", r"\1<end>⟧", report)
    while (safer := re.sub(RUN, lambda found: spelled_out(found[0]), report)) != report:
        report = safer
    report = re.sub(f"(⟧{NO_GAP})<end>", r"\1", report).replace("<end>", " ")
    return report.replace("⟦", "[[").replace("⟧", "]]")


def read_back(plain):
    """Takes each [[ and ]] for a mark's from left to right, as a reader would."""
    marked = re.sub(COLOR, "", plain).replace("[[", "⟦").replace("]]", "⟧")
    marked = re.sub(f"([\\]］]{NO_GAP}) ⟧", r"\1⟧", marked)
    return re.sub(r"⟦U\+(005B|005D|FF3B|FF3D)⟧", lambda code: chr(int(code[1], 16)), marked)


def any_word():
    pieces = [*"[[[]]]am1é［］⟦⟧\u200a\u200b\u0307\x1b", "]\u2009]", "[\u2009[", "[[CUT]]", "U+005B"]
    return "".join(rng.choices(pieces, k=rng.randint(1, 4)))


def edited(words):
    words = list(words)
    for _ in range(rng.randrange(4)):
        at = rng.randint(0, len(words))
        words[at : at + rng.randrange(3)] = [any_word() for _ in range(rng.randrange(3))]
    return "".join(word + rng.choice("    \n\u2009") for word in words)


for _ in range(int(sys.argv[1]) if sys.argv[1:] else 30):
    documents = {f"{any_word()}{n}{any_word()}": [any_word() for _ in range(15)] for n in range(3)}
    for name, words in documents.items():
        Path(name).write_bytes(edited(words).encode())
    assert run("index", *documents, "-o", "all.idx")[0] == 0

    for name, words in documents.items():
        draft = edited(words + rng.choice(list(documents.values()))[: rng.choice([0, 6])])
        for command in [["check"], ["redline"], ["redline", "--against", name]]:
            command += ["all.idx", "-", "-m", rng.choice("238"), "--color", rng.choice(["on", "off"])]
            code, usual, errors = run(*command, draft=draft)
            printed = run(*command, "--plain-brackets", draft=draft)
            assert printed == (code, model(usual), errors), (command, usual, printed)
            assert read_back(printed[1]) == re.sub(COLOR, "", usual), (command, usual, printed)

        # The last command named its base, and the name that it printed means the same one.
        base = printed[1].split("\n")[-3].removeprefix("[[BASE: ").removesuffix("]]").removesuffix(" ")
        command[2] = base
        assert run(*command, "--plain-brackets", draft=draft) == printed, (name, base)
