#!/usr/bin/env python3
"""Audits what the built program prints for many tiny hospitals, with ties, zeros and tight limits."""
import random
import subprocess
import sys

sys.dont_write_bytecode = True
from audit import run_and_audit
from made_up import write_sheet

refused = 0
for seed in range(300):
    rng = random.Random(seed)
    grams = {f"I{each}": rng.choice([0, 50, 100]) for each in range(6)}

    def some_rows():
        return [(rng.choice(list(grams)), rng.choice([1, 1, 2, 5, 300])) for _ in range(rng.randint(1, 6))]

    trays = {f"T{tray}": some_rows() for tray in range(rng.randint(0, 6))}
    per_year = {f"P{each}": rng.choice([0, 1, 10, 10, 2000]) for each in range(rng.randint(1, 6))}
    needs = [(name, *row, rng.choice(["yes", "no", ""])) for name in per_year for row in some_rows()]
    rng.shuffle(needs)
    write_sheet("tiny", "instruments", "instrument grams", list(grams.items()))
    write_sheet("tiny", "trays", "tray instrument quantity", [(name, *row) for name in trays for row in trays[name]])
    write_sheet("tiny", "procedures", "procedure per_year", list(per_year.items()))
    write_sheet("tiny", "needs", "procedure instrument quantity emergency", needs)

    options = {price: rng.choice([0, 0.01, 0.5, 6, 300]) for price in ["clean", "open", "wrap", "upkeep"]}
    options["max-grams"] = rng.choice([500, 30000, 200000])
    try:
        run_and_audit("tiny", options, must_save=False)
    except subprocess.CalledProcessError as error:
        heaviest = max((sum(grams[each] * n for each, n in rows) for rows in trays.values()), default=0)
        assert error.returncode == 1 and not error.output and heaviest > options["max-grams"], seed
        refused += 1

assert 0 < refused < 100, refused
