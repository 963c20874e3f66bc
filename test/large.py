#!/usr/bin/env python3
"""Runs the built program on a large hospital, and audits the plan that it prints."""
import os
import subprocess
import sys

sys.dont_write_bytecode = True
from audit import audit
from made_up import write_hospital

write_hospital("large", 5000, 2000, 5000)

# The lower limit is under the weight of many of today's trays.
for max_grams in [10000, 5000]:
    command = [os.environ["PROGRAM"], "large", "--max-grams", str(max_grams)]
    audit("large", subprocess.run(command, check=True, capture_output=True, text=True).stdout, max_grams)
