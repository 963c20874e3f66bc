#!/usr/bin/env python3
"""Checks that large plans stay the same, byte for byte.

A change that's meant to alter plans has to renew the digests.
"""
import hashlib
import os
import subprocess
import sys

sys.dont_write_bytecode = True
from group import write_group
from made_up import write_hospital
from sheets import add_makes

write_group("group")
write_hospital("hospital", 1500, 400, 1000)

# Second makes of the same weight mustn't alter the group's plan.
write_group("makes")
add_makes("makes", 0.1)
for arguments, digest in [
    ("group", "940f7aba939c2512"),
    ("group --wrap 8.00 --max-grams 4000", "c85d2313d47cedff"),
    ("makes", "940f7aba939c2512"),
    ("makes --wrap 8.00 --max-grams 4000", "c85d2313d47cedff"),
    ("hospital --upkeep 5000 --clean 0.51", "3d778f7501ea931a"),
    ("hospital --wrap 40", "44a80e3f7a565071"),
    ("hospital --clean 0 --open 0", "9dcdf2b40618642a"),
]:
    plan = subprocess.check_output([os.environ["PROGRAM"]] + arguments.split())
    assert hashlib.sha256(plan).hexdigest().startswith(digest), arguments
