#!/usr/bin/env python3
"""Audits the built program's plans for the demo, a made-up hospital and the largest trays allowed."""
import os
import sys

sys.dont_write_bytecode = True
from audit import run_and_audit
from made_up import write_hospital, write_sheet

demo = os.path.join(os.path.dirname(__file__), "..", "demo")
run_and_audit(demo)
run_and_audit(demo, {"max-grams": 3000, "wrap": 3.5})

# The lower weight limit is under many of today's trays, and the higher upkeep retires many.
write_hospital("hospital", 1500, 400, 1000)
for options in [{}, {"max-grams": 3000}, {"upkeep": 5000, "clean": 0.51}]:
    run_and_audit("hospital", options)

most = range(65535)
write_sheet("limits", "instruments", "instrument grams", [(f"I{each}", 65535) for each in most])
write_sheet("limits", "trays", "tray instrument quantity",
            [("Wide", f"I{each}", 1) for each in most] + [("Deep", "I0", 65535)])
write_sheet("limits", "procedures", "procedure per_year", [("Wide", 2**32 - 1), ("Deep", 2**32 - 1)])
write_sheet("limits", "needs", "procedure instrument quantity",
            [("Wide", f"I{each}", 1) for each in most[1:]] + [("Deep", "I0", 65535)])
run_and_audit("limits", {"max-grams": 2**32 - 1, "clean": 10**6, "wrap": 10**6, "open": 10**6})
