#!/usr/bin/env python3
"""Audits the built program's plans for the demo, made-up hospitals and the largest trays allowed."""
import glob
import os
import shutil
import sys

sys.dont_write_bytecode = True
from audit import run_and_audit
from group import write_group, write_pilot
from made_up import write_hospital
from sheets import add_makes, write_cards, write_sheet

demo = os.path.join(os.path.dirname(__file__), "..", "demo")
run_and_audit(demo)
run_and_audit(demo, {"max-grams": 3000, "wrap": 3.5})

# This is README.md's pilot.
os.mkdir("pilot")
for file in glob.glob(f"{demo}/*.csv") + glob.glob(f"{demo}/pilot/*.csv"):
    shutil.copy(file, "pilot")
run_and_audit("pilot")

# The lower weight limit is under many of today's trays, and the higher upkeep retires many.
write_hospital("hospital", 1500, 400, 1000)
for options in [{}, {"max-grams": 3000}, {"upkeep": 5000, "clean": 0.51}]:
    run_and_audit("hospital", options)

add_makes("hospital", 0.3, most_extra_grams=20)
run_and_audit("hospital", {"max-grams": 3000})

# A group is planned from its cards, and then as a pilot in one specialty, with some of its trays locked.
cards = write_group("group", 0.25)
write_cards("group", cards)
run_and_audit("group")
write_pilot("group", cards, locked_trays=5)
run_and_audit("group")

# The last retired tray's name looks like a section's title, or is the next one's.
write_sheet("titles", "instruments", "instrument grams", [("Clamp", 40), ("Hook", 20)])
write_sheet("titles", "procedures", "procedure per_year", [("Hip", 200), ("Tracheotomy", 0)])
write_sheet("titles", "needs", "procedure instrument quantity", [("Hip", "Clamp", 6), ("Tracheotomy", "Hook", 5)])
for name in ["ENT", "WRAPPED SEPARATELY"]:
    write_sheet("titles", "trays", "tray instrument quantity", [("Major", "Clamp", 6), (name, "Hook", 5)])
    write_cards("titles", {"Hip": ["Major"], "Tracheotomy": [name]})
    run_and_audit("titles")

most = range(65535)
write_sheet("limits", "instruments", "instrument grams", [(f"I{each}", 65535) for each in most])
write_sheet("limits", "trays", "tray instrument quantity",
            [("Wide", f"I{each}", 1) for each in most] + [("Deep", "I0", 65535)])
write_sheet("limits", "procedures", "procedure per_year", [("Wide", 2**32 - 1), ("Deep", 2**32 - 1)])
write_sheet("limits", "needs", "procedure instrument quantity",
            [("Wide", f"I{each}", 1) for each in most[1:]] + [("Deep", "I0", 65535)])
highest = {"max-grams": 2**32 - 1, "clean": 10**6, "wrap": 10**6, "open": 10**6}
run_and_audit("limits", highest)
write_cards("limits", {"Wide": [], "Deep": ["Deep", "Wide"]})
run_and_audit("limits", highest)

# Every instrument but the last is a make of that one.
write_sheet("limits", "instruments", "instrument grams same_as",
            [(f"I{each}", 65535 - each, "" if each == most[-1] else f"I{most[-1]}") for each in most])
run_and_audit("limits", highest)

# This card supplies more of one instrument than 32 bits can count.
many = [f"T{tray}" for tray in range(65538)]
write_sheet("long", "instruments", "instrument grams", [("Pin", 0)])
write_sheet("long", "trays", "tray instrument quantity", [(tray, "Pin", 65535) for tray in many])
write_sheet("long", "procedures", "procedure per_year", [("Standby", 0)])
write_sheet("long", "needs", "procedure instrument quantity", [("Standby", "Pin", 65535)])
write_sheet("long", "locked", "kind name", [("tray", tray) for tray in many])
write_cards("long", {"Standby": many})
run_and_audit("long", must_save=False)
