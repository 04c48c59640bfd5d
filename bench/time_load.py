#!/usr/bin/env python3
"""Times programs on a load from make_load.py, and compares their output: time_load.py FOLDER PROGRAM..."""
import statistics
import subprocess
import sys
import time
from pathlib import Path

folder = Path(sys.argv[1])
index = folder / "all.idx"
jobs = {
    "index": [["index", folder / "approved", "-o", index]],
    "check": [["check", index, draft] for draft in sorted(folder.glob("drafts/*"))],
}


def run_all(prefix, commands):
    start = time.monotonic()
    runs = [subprocess.run(prefix + command, capture_output=True) for command in commands]
    return time.monotonic() - start, [(run.returncode, run.stdout, run.stderr) for run in runs]


expected = {}
for program in sys.argv[2:]:
    for job, commands in jobs.items():
        _, measured = run_all(["time", "-f", "%M", program], commands)
        megabytes = max(int(stderr.split()[-1]) for _, _, stderr in measured) / 1024
        times = []
        while len(times) < 9 and sum(times) < 5:
            seconds, results = run_all([program], commands)
            assert results == expected.setdefault(job, results), "the output differs"
            times.append(seconds)
        print(f"{program} {job}: {statistics.median(times):.3f} s, {megabytes:.0f} MB")
    print(f"{program} saved {index.stat().st_size / 1e6:.0f} MB")
    index.unlink()
