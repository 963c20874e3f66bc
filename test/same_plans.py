#!/usr/bin/env python3
"""Checks that large plans are, byte for byte, those that the plain program printed.

The digests were taken before it was tuned, and the last two have been renewed only for the lists of
procedures with 0 cases a year. A change that's meant to alter plans has to renew them.
"""
import hashlib
import os
import subprocess
import sys

sys.dont_write_bytecode = True
from group import write_group
from made_up import add_makes, write_hospital

write_group("group")
write_hospital("hospital", 1500, 400, 1000)

# Second makes of the same weight mustn't alter the group's plan.
write_group("makes")
add_makes("makes", 0.1)
for arguments, digest in [
    ("group", "82cf5189fa92ddaf"),
    ("group --wrap 8.00 --max-grams 4000", "9cf979379b961c12"),
    ("makes", "82cf5189fa92ddaf"),
    ("makes --wrap 8.00 --max-grams 4000", "9cf979379b961c12"),
    ("hospital --upkeep 5000 --clean 0.51", "670b1fc608547f74"),
    ("hospital --wrap 40", "8e3cfabfd56c51b1"),
    ("hospital --clean 0 --open 0", "5d6c7946050f664d"),
]:
    plan = subprocess.check_output([os.environ["PROGRAM"]] + arguments.split())
    assert hashlib.sha256(plan).hexdigest().startswith(digest), arguments
