#!/usr/bin/env python3
"""Runs the built program on a large hospital and a hospital group, and audits the plans that it prints.

Run it in an empty folder, with the path of an optimized build in $PROGRAM.
"""
import os
import sys

sys.dont_write_bytecode = True
sys.path.insert(0, os.path.join(os.path.dirname(__file__), "..", "test"))
from audit import run_and_audit
from group import write_group, write_pilot
from made_up import write_hospital
from sheets import add_makes, write_cards

write_hospital("large", 5000, 2000, 5000)

# The lower limit is under the weight of many of today's trays.
for max_grams in [10000, 5000]:
    run_and_audit("large", {"max-grams": max_grams})

cards = write_group("group")
for options in [{}, {"wrap": 8, "max-grams": 4000}]:
    run_and_audit("group", options)

write_cards("group", cards)
run_and_audit("group")
add_makes("group", 0.1, most_extra_grams=10)
run_and_audit("group")
write_pilot("group", cards)
run_and_audit("group")
