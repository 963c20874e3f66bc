#!/usr/bin/env python3
"""Runs the built program on a large hospital, and audits the plan that it prints."""
import sys

sys.dont_write_bytecode = True
from audit import run_and_audit
from made_up import write_hospital

write_hospital("large", 5000, 2000, 5000)

# The lower limit is under the weight of many of today's trays.
for max_grams in [10000, 5000]:
    run_and_audit("large", {"max-grams": max_grams})
