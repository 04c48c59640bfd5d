#!/usr/bin/env python3
"""Writes a large firm's library and a day's drafts: make_load.py FOLDER [CONTRACTS] [STOCK_SHARE]"""
import itertools
import random
import sys
from pathlib import Path

folder = Path(sys.argv[1])
contracts = int(sys.argv[2]) if len(sys.argv) > 2 else 3_000
stock_share = float(sys.argv[3]) if len(sys.argv) > 3 else 0.8
rng = random.Random(1)


def letters(count):
    return "".join(rng.choices("eeettaaooiinnsshrrdlcumwfgypbvk", k=count))


# As in English, a word's share is inverse to its rank, and common words are short.
spellings = {}
while len(spellings) < 50_000:
    spellings[letters(max(1, round(rng.gauss(2.2 + len(spellings).bit_length() * 0.45, 1.6))))] = None
vocabulary = list(spellings)
weights = list(itertools.accumulate(1 / (rank + 1) for rank in range(len(vocabulary))))
names = [letters(rng.randint(4, 10)).title() for _ in range(2_000)]


def name_or_number():
    return rng.choice([rng.choice(names), str(rng.randrange(1_000)), f"${rng.randrange(10**6):,}"])


def new_clause():
    words = rng.choices(vocabulary, cum_weights=weights, k=rng.randint(30, 200))
    for _ in range(2):
        words[rng.randrange(len(words))] = name_or_number()
    return words


stock = [new_clause() for _ in range(5_000)]


def clause():
    if rng.random() >= stock_share:
        return new_clause()
    words = list(rng.choice(stock))
    for _ in range(rng.randint(0, 2)):
        words[rng.randrange(len(words))] = name_or_number()
    return words


def write_contract(path, size):
    clauses = []
    while size > 0:
        clauses.append(clause())
        size -= len(clauses[-1])
    path.parent.mkdir(parents=True, exist_ok=True)
    path.write_text("\n\n".join(map(" ".join, clauses)) + "\n")


for number in range(contracts):
    write_contract(folder / "approved" / f"{number:04}.txt", rng.randint(9_000, 11_000))
for number in range(40):
    write_contract(folder / "drafts" / f"{number:02}.txt", 1 if number < 4 else rng.randint(2_000, 50_000))
