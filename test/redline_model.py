#!/usr/bin/env python3
"""Compares whole redlines with a slow model, which has only the documents and checks' reports."""
import itertools
import os
import random
import re
import subprocess
import sys
from pathlib import Path

rng = random.Random(1)


def run(*arguments, draft=""):
    command = [os.environ["PROGRAM"], *arguments]
    done = subprocess.run(command, input=draft.encode(), capture_output=True, timeout=60)
    return done.returncode, done.stdout.decode()


def shared_runs(ours, theirs):
    for i, j in itertools.product(range(len(ours)), range(len(theirs))):
        if ours[i] == theirs[j]:
            yield i, j, len(os.path.commonprefix([ours[i:], theirs[j:]]))


def choose_base(documents, words, min_words):
    def rank(name):
        theirs = documents[name].split()
        long = [range(i, i + size) for i, _, size in shared_runs(words, theirs) if size >= min_words]
        return theirs == words, len(set().union(*long)), -abs(len(theirs) - len(words))

    best = max(documents, key=rank)
    return best if any(rank(best)[:2]) else None


def kept_pairs(words, base, ours, theirs):
    """Returns each kept word's place in the draft and in the base, within these two ranges."""
    runs = [
        (i, j, size)
        for i, j, size in shared_runs([words[i] for i in ours], [base[j] for j in theirs])
        if size >= 3 or (ours[i], theirs[j]) in [(0, 0), (len(words) - size, len(base) - size)]
    ]
    if not runs:
        return []
    i, j, size = max(runs, key=lambda found: found[2])
    before = kept_pairs(words, base, ours[:i], theirs[:j])
    after = kept_pairs(words, base, ours[i + size :], theirs[j + size :])
    return before + list(zip(ours[i : i + size], theirs[j : j + size])) + after


def read_check(report):
    """Returns each word's passage or None, each (place, passages before, mark), and the sources."""
    body, rest = re.split(r"\n\n(?=⟦\d)", report, maxsplit=1)
    passages, gap_marks, done = [], [], 0
    for token in re.findall(r"⟦(?:⟦.*?⟧|.)*?⟧|[^\s⟦]+", body):
        if token.startswith("⟦NEW"):
            passages += [None] * (len(token.split()) - 1)
        elif re.match("⟦(JOIN|WAS|CUT)", token):
            gap_marks.append((len(passages), done, token))
        elif token.startswith("⟦"):
            done += 1
        else:
            passages.append(done)
    return passages, gap_marks, re.findall(r"⟦\d+⟧ (.*\n(?: .*\n)*)", rest)


def cited_places(draft, min_words):
    """Returns each passage's document and its words there, from copies with a word on each line."""
    _, report = run("check", "lines.idx", "-", "-m", str(min_words), draft=draft)
    cited = re.findall(r"^⟦\d+⟧ lines/(.*):(\d+)-?(\d*),", report, re.MULTILINE)
    return [(name, range(int(first) - 1, int(last or first))) for name, first, last in cited]


def is_still_there(before, after, base_name, kept):
    """Says whether the words between two passages' sources are the base's, and all kept."""
    between = range(before[1].stop, after[1].start)
    return before[0] == after[0] == base_name and set(between) <= set(kept.values())


def dropped_marks(document, kept, word_count):
    """Yields each dropped stretch's place in the draft, and its mark."""
    base = document.split()
    lines = [number for number, line in enumerate(document.split("\n"), 1) for _ in line.split()]
    start = 0
    for place, end in [*kept, (word_count, len(base))]:
        if start < end:
            first, last = lines[start], lines[end - 1]
            where = f"line {first}" if first == last else f"lines {first}-{last}"
            yield place, f"⟦DROPPED, {where}: {' '.join(base[start:end])}⟧"
        start = end + 1


def lay_out(draft, labels, between):
    spaces, text = re.split(r"\S+", draft), ""
    goes_on = [0 < i < len(labels) and labels[i - 1] == labels[i] and "\n" not in space
               for i, space in enumerate(spaces)]
    for i, word in enumerate(draft.split()):
        text += spaces[i].replace("\r\n", "\n")
        text += "".join(f"{mark} " for place, mark in between if place == i == 0)
        text += f"⟦{labels[i]}: {word}" if labels[i] and not goes_on[i] else word
        text += "⟧" if labels[i] and not goes_on[i + 1] else ""
        text += "".join(f" {mark}" for place, mark in between if place == i + 1)
    return text


def model(documents, draft, min_words, against):
    words = draft.split()
    name = against or choose_base(documents, words, min_words)
    if name is None:
        return 2, ""
    base = documents[name].split()
    kept = dict(kept_pairs(words, base, range(len(words)), range(len(base))))
    _, report = run("check", "all.idx", "-", "-m", str(min_words), draft=draft)
    passages, gap_marks, sources = read_check(report)
    borrowed = [one for i, one in enumerate(passages) if i not in kept and one is not None]
    numbers = {passage: number for number, passage in enumerate(sorted(set(borrowed)), 1)}
    labels = [None if i in kept else "NEW" if passage is None else f"FROM {numbers[passage]}"
              for i, passage in enumerate(passages)]
    cited, between = cited_places(draft, min_words), []
    for place, gap, mark in gap_marks:
        beside = len({gap - 1, gap} & set(numbers))
        if beside == 1 and ":" in mark and is_still_there(cited[gap - 1], cited[gap], name, kept):
            between += [(place, "⟦JOIN⟧")] if mark.startswith("⟦JOIN") else []
        elif beside:
            between.append((place, mark))
    between += dropped_marks(documents[name], kept.items(), len(words))

    text = lay_out(draft, labels, between) + "\n\n"
    text += "".join(f"⟦{number}⟧ {sources[passage]}" for passage, number in numbers.items())
    text += "\n" if numbers else ""
    text += f"⟦BASE: {name}⟧\n⟦{len(words)} word{'s' * (len(words) > 1)}: {len(kept)} kept, "
    text += f"{len(borrowed)} borrowed, {labels.count('NEW')} new, {len(base) - len(kept)} dropped⟧\n"
    return int(words != base), text


def any_words(most):
    return rng.choices("abcdefghijkl"[: rng.choice([2, 3, 12])], k=rng.randint(1, most))


def edited(words, stock):
    words = list(words)
    for _ in range(rng.randrange(5)):
        at = rng.randint(0, len(words))
        echo = words[rng.randint(0, at) :][: rng.randint(1, 9)]
        replacement = rng.choice([[], ["new"], any_words(3), rng.choice(stock), echo + ["new"], echo])
        words[at : at + rng.choice([0, 1, 1, 9])] = replacement
    return "".join(rng.choice([" ", " ", " ", "\t ", "\n", "\r\n\n"]) + word for word in words)


os.makedirs("lines", exist_ok=True)
for _ in range(int(sys.argv[1]) if sys.argv[1:] else 40):
    stock = [any_words(20) for _ in range(5)]
    documents = {
        f"{number}.txt": edited(sum(rng.choices(stock, k=rng.randrange(5)), []), stock)
        for number in range(5)
    }
    for name, text in documents.items():
        Path(name).write_bytes(text.encode())
        Path("lines", name).write_text("\n".join(text.split()))
    assert run("index", *documents, "-o", "all.idx") == (0, "")
    assert run("index", "lines", "-o", "lines.idx") == (0, "")

    for original in list(documents.values()) * 2:
        draft = edited(original.split(), stock) or "a"
        min_words, against = rng.randint(1, 9), rng.choice([None] * 10 + list(documents))
        options = ["-m", str(min_words)] + (["--against", against] if against else [])
        printed = run("redline", "all.idx", "-", *options, draft=draft)
        expected = model(documents, draft, min_words, against)
        assert printed == expected, (documents, draft, options, printed, expected)
