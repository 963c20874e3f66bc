#!/usr/bin/env python3
"""Checks that large plans stay the same, byte for byte.

A change that's meant to alter plans has to renew the digests.
"""
import hashlib
import os
import subprocess
import sys

sys.dont_write_bytecode = True
from group import write_group
from made_up import add_makes, write_hospital

write_group("group")
write_hospital("hospital", 1500, 400, 1000)

# Second makes of the same weight mustn't alter the group's plan.
write_group("makes")
add_makes("makes", 0.1)
for arguments, digest in [
    ("group", "940f7aba939c2512"),
    ("group --wrap 8.00 --max-grams 4000", "c85d2313d47cedff"),
    ("makes", "940f7aba939c2512"),
    ("makes --wrap 8.00 --max-grams 4000", "c85d2313d47cedff"),
    ("hospital --upkeep 5000 --clean 0.51", "f6a6da9174354a1a"),
    ("hospital --wrap 40", "a634cd87c074ea0b"),
    ("hospital --clean 0 --open 0", "5482c097a5547f0f"),
]:
    plan = subprocess.check_output([os.environ["PROGRAM"]] + arguments.split())
    assert hashlib.sha256(plan).hexdigest().startswith(digest), arguments
