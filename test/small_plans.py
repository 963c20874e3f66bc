#!/usr/bin/env python3
"""Audits what the built program prints for many tiny hospitals, with ties, zeros and tight limits."""
import random
import shutil
import subprocess
import sys

sys.dont_write_bytecode = True
from audit import read_grams, read_makes, run_and_audit
from sheets import write_cards, write_sheet

# The first 300 have neither cards nor locks, and the rest have either or both. The last 300 have makes too.
refused = [0, 0, 0]
for seed in range(900):
    shutil.rmtree("tiny", ignore_errors=True)
    rng = random.Random(seed)
    grams = {f"I{each}": rng.choice([0, 50, 100]) for each in range(6)}

    def some_rows():
        return [(rng.choice(list(grams)), rng.choice([1, 1, 2, 5, 300])) for _ in range(rng.randint(1, 6))]

    trays = {f"T{tray}": some_rows() for tray in range(rng.randint(0, 6))}
    per_year = {f"P{each}": rng.choice([0, 1, 10, 10, 2000]) for each in range(rng.randint(1, 6))}
    needs = [(name, *row, rng.choice(["yes", "no", ""])) for name in per_year for row in some_rows()]
    rng.shuffle(needs)
    write_sheet("tiny", "instruments", "instrument grams", list(grams.items()))
    write_sheet("tiny", "trays", "tray instrument quantity", [(name, *row) for name in trays for row in trays[name]])
    write_sheet("tiny", "procedures", "procedure per_year", list(per_year.items()))
    write_sheet("tiny", "needs", "procedure instrument quantity emergency", needs)

    options = {price: rng.choice([0, 0.01, 0.5, 6, 300]) for price in ["clean", "open", "wrap", "upkeep"]}
    options["max-grams"] = rng.choice([500, 30000, 200000])
    has_cards, has_locks = (False, False) if seed < 300 else rng.choice([(True, False), (False, True), (True, True)])
    if has_cards:
        write_cards("tiny", {name: rng.sample(list(trays), rng.randint(0, len(trays))) for name in per_year})
    if has_locks:
        lockable = [("tray", name) for name in trays] + [("procedure", name) for name in per_year if has_cards]
        write_sheet("tiny", "locked", "kind name", [row for row in 2 * lockable if rng.random() < 0.1])
    if seed >= 600:
        named = rng.sample(list(grams), rng.randint(2, 5))
        write_sheet("tiny", "instruments", "instrument grams same_as",
                    [(name, grams[name], "" if name in named else rng.choice(named)) for name in grams])

    try:
        run_and_audit("tiny", options, must_save=False)
    except subprocess.CalledProcessError as error:
        counts_as, most = read_makes("tiny"), read_grams("tiny")
        heaviest = max((sum(most[counts_as[each]] * n for each, n in rows) for rows in trays.values()), default=0)
        assert error.returncode == 1 and not error.output and heaviest > options["max-grams"], seed
        refused[seed // 300] += 1

assert all(0 < count < 100 for count in refused), refused
