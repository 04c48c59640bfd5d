#!/usr/bin/env python3
"""Runs the built program on large libraries, checks its reports, and prints how long it took."""
import itertools
import os
import random
import re
import subprocess
import time
from pathlib import Path

rng = random.Random(1)


def run(*arguments, exit_code):
    start = time.monotonic()
    done = subprocess.run([os.environ["PROGRAM"], *arguments], capture_output=True, timeout=120)
    print(f"{time.monotonic() - start:.2f} s:", *arguments)
    assert done.returncode == exit_code, (done.returncode, done.stderr)
    return done.stdout.decode()


def check_citations(report):
    """Looks for each familiar passage of a one-line draft on the lines that are cited for it."""
    body = re.sub("⟦[A-Z].*?⟧", "", report.splitlines()[0])
    passages = re.split(r"⟦\d+⟧", body)[:-1]
    citations = re.findall(r"^⟦\d+⟧ (.*):(\d+)-?(\d*),", report, re.MULTILINE)
    assert len(passages) == len(citations) > 0
    for passage, (name, first, last) in zip(passages, citations):
        lines = Path(name).read_text().splitlines()[int(first) - 1 : int(last or first)]
        assert len(passage.split()) >= 8
        assert f" {passage.strip()} " in f" {' '.join(lines)} ", (name, first)


def check_redline(index, draft, base):
    """Reads both the draft and the base back from a redline."""
    Path("edited.txt").write_text(" ".join(draft))
    report = run("redline", index, "edited.txt", exit_code=1)
    assert report.splitlines()[-2] == f"⟦BASE: {base}⟧"
    body = re.sub(r"⟦\d+ more⟧", "", report.splitlines()[0])
    for shown, expected in [("NEW|FROM", draft), ("DROPPED", Path(base).read_text().split())]:
        opened = re.sub(f"⟦(?:{shown}).*?: (.*?)⟧", r"\1", body)
        assert re.sub("⟦.*?⟧", "", opened).split() == expected


def with_changes(words, places):
    places = set(places)
    return ["changed" if at in places else word for at, word in enumerate(words)]


def repetitive_texts(size):
    """Returns two lists of at least `size` words: one word over and over, and the Fibonacci word."""
    shorter, fibonacci = ["a"], ["a", "b"]
    while len(fibonacci) < size:
        shorter, fibonacci = fibonacci, fibonacci + shorter
    return [["a"] * size, fibonacci]


def test_contracts():
    """Indexes 1,000 contracts of 10,000 words, which are made of shared clauses with small edits."""
    vocabulary = [f"w{rank}" for rank in range(100_000)]
    weights = list(itertools.accumulate(1 / (rank + 1) for rank in range(len(vocabulary))))
    clauses = [rng.choices(vocabulary, cum_weights=weights, k=100) for _ in range(5_000)]
    os.mkdir("approved")
    for number in range(1_000):
        contract = [list(clause) for clause in rng.sample(clauses, 100)]
        for clause in rng.sample(contract, 50):
            clause[rng.randrange(100)] = str(rng.randrange(1_000))
        Path(f"approved/{number}.txt").write_text("\n".join(map(" ".join, contract)))

    run("index", "approved", "-o", "all.idx", exit_code=0)
    # Each core saves about 26 contracts at a time, so this reads some back from every such batch.
    for number in [777, 999, *range(0, 1_000, 10)]:
        check = run("check", "all.idx", f"approved/{number}.txt", exit_code=0)
        assert f"⟦1⟧ approved/{number}.txt:1-100, 10,000 words" in check

    draft = Path("approved/777.txt").read_text().split()
    changed, draft[7_050] = draft[7_050], "$1,000,000"
    dropped = draft.pop(3_050)
    Path("draft.txt").write_text(" ".join(draft))
    report = run("check", "all.idx", "draft.txt", exit_code=1)
    assert f"⟦JOIN, dropped: {dropped}⟧" in report and f"⟦NEW: $1,000,000⟧ ⟦WAS: {changed}⟧" in report
    assert report.endswith("⟦9,999 words: 1 new, 1 join, 0 cuts⟧\n")
    check_citations(report)

    Path("pasted.txt").write_text(" ".join(" ".join(c[20:60]) for c in rng.sample(clauses, 2_000)))
    check_citations(re.sub(r"⟦\d+ more⟧", "", run("check", "all.idx", "pasted.txt", exit_code=1)))

    # Each of these clauses is in many contracts, and few of those have them all.
    picked = [line.split()[20:60] for line in Path("approved/999.txt").read_text().splitlines()[::20]]
    Path("picked.txt").write_text(" new ".join(map(" ".join, picked)))
    report = run("check", "all.idx", "picked.txt", exit_code=1)
    assert re.findall(r"^⟦\d+⟧ (.*):", report, re.MULTILINE) == ["approved/999.txt"] * 5

    longer = Path("approved/777.txt").read_text().split() + sum(rng.sample(clauses, 150), [])
    check_redline("all.idx", with_changes(longer, rng.sample(range(25_000), 300)), "approved/777.txt")

    # Damage is found even where this draft wouldn't have led.
    saved = Path("all.idx").read_bytes()
    Path("short.txt").write_text("nothing familiar")
    for at in range(100, len(saved), len(saved) // 7):
        Path("damaged.idx").write_bytes(saved[:at] + bytes([saved[at] ^ 1]) + saved[at + 1 :])
        assert run("check", "damaged.idx", "short.txt", exit_code=2) == ""


def test_repetition():
    """Indexing or checking would run into the time limit if a step took quadratic time on these."""
    for words in repetitive_texts(1_000_000):
        half = " ".join(words) + " "
        Path("repeats.txt").write_text(f"{half}x {half}")
        Path("draft.txt").write_text(f"{half}y {half}")
        run("index", "repeats.txt", "-o", "repeats.idx", exit_code=0)
        report = run("check", "repeats.idx", "draft.txt", exit_code=1)
        assert "⟦NEW: y⟧ ⟦WAS: x⟧" in report and report.endswith(" 1 new, 0 joins, 0 cuts⟧\n")


def test_repetitive_sources():
    """A check would run out of time if it listed every place of each passage, to find one document."""
    os.mkdir("forms")
    for number in range(20):
        Path(f"forms/{number:02}.txt").write_text("a " * 200_000 + "b " * number)

    run("index", "forms", "-o", "forms.idx", exit_code=0)
    for lengths in [[8] * 20_000, range(8, 600)]:
        Path("draft.txt").write_text("".join("a " * length + "new " for length in lengths) + "b " * 9)
        report = run("check", "forms.idx", "draft.txt", exit_code=1)
        assert re.findall(r"^⟦\d+⟧ (.*):", report, re.MULTILINE) == ["forms/09.txt"] * (len(lengths) + 1)
        assert report.endswith(f" {len(lengths)} new, 0 joins, 0 cuts⟧\n")


def test_repetitive_redlines():
    """A redline would run out of time if it searched again for each run, or each place of one."""
    for words in repetitive_texts(500_000):
        Path("repeats.txt").write_text(" ".join(words))
        run("index", "repeats.txt", "-o", "repeats.idx", exit_code=0)
        for gaps in [[9] * 50_000, range(1_000), reversed(range(1_000))]:
            check_redline("repeats.idx", with_changes(words, itertools.accumulate(gaps)), "repeats.txt")


def test_plain_brackets():
    """A rewrite would run out of time if it went over a run of brackets again for each of them."""
    word = "[]" * 1_000_000
    Path("brackets.txt").write_text(word)
    run("index", "brackets.txt", "-o", "brackets.idx", exit_code=0)
    Path("draft.txt").write_text("[" * 2_000_000)
    new = f"[[NEW: {'[[U+005B]]' * 2_000_000}]]"
    report = run("check", "brackets.idx", "draft.txt", "--plain-brackets", exit_code=1)
    assert report.splitlines()[0] == new
    options = ["--against", "brackets.txt", "--plain-brackets"]
    report = run("redline", "brackets.idx", "draft.txt", *options, exit_code=1)
    assert report.splitlines()[0] == f"{new} [[DROPPED, line 1: {word} ]]"


test_contracts()
test_repetition()
test_repetitive_sources()
test_repetitive_redlines()
test_plain_brackets()
