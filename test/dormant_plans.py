#!/usr/bin/env python3
"""Checks that a group's trays and figures are the same with and without dormant procedures."""
import os
import random
import subprocess
import sys

sys.dont_write_bytecode = True
from audit import rows
from group import write_group
from sheets import write_cards, write_sheet

# A third of the procedures have 0 cases in "with", and are left out of "without".
cards = write_group("with", 0.25)
write_group("without", 0.25)
dormant = set(random.Random(1).sample(list(cards), len(cards) // 3))
write_sheet("with", "procedures", "procedure per_year",
            [(row["procedure"], 0 if row["procedure"] in dormant else row["per_year"]) for row in rows("with", "procedures")])
for sheet in ["procedures", "needs"]:
    listed = rows("without", sheet)
    write_sheet("without", sheet, " ".join(listed[0]),
                [list(row.values()) for row in listed if row["procedure"] not in dormant])


def expect_same(*options):
    plans = [subprocess.check_output([os.environ["PROGRAM"], folder, *options]) for folder in ["with", "without"]]
    first, second = (plan.split(b"WRAPPED SEPARATELY")[0] for plan in plans)
    assert first == second, options


expect_same()
expect_same("--wrap=8", "--max-grams=4000")
write_cards("with", cards)
write_cards("without", {name: trays for name, trays in cards.items() if name not in dormant})
expect_same()
expect_same("--clean=0", "--upkeep=0")
