"""Writes the CSV files of any hospital."""
import csv
import os
import random


def write_sheet(folder, name, heading, rows):
    os.makedirs(folder, exist_ok=True)
    with open(f"{folder}/{name}.csv", "w", newline="") as file:
        csv.writer(file).writerows([heading.split()] + rows)


def write_cards(folder, cards):
    write_sheet(folder, "cards", "procedure tray", [(name, tray) for name in cards for tray in cards[name] or [""]])


def add_makes(folder, share, most_extra_grams=0, seed=1):
    """Gives some instruments a second make, which takes their place in about half of their rows."""
    rng = random.Random(seed)

    def read(name):
        with open(f"{folder}/{name}.csv", newline="") as file:
            heading, *rows = csv.reader(file)
        return " ".join(heading), rows

    heading, rows = read("instruments")
    makes = {name: (f"{name} B", int(grams) + rng.randint(0, most_extra_grams), name)
             for name, grams in rows if rng.random() < share}
    before, after = list(makes.values())[::2], list(makes.values())[1::2]
    write_sheet(folder, "instruments", f"{heading} same_as", before + [row + [""] for row in rows] + after)
    for sheet in ["trays", "needs"]:
        heading, rows = read(sheet)
        write_sheet(folder, sheet, heading,
                    [(owner, makes[each][0] if each in makes and rng.random() < 0.5 else each, *rest)
                     for owner, each, *rest in rows])
