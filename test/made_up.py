"""Writes a made-up hospital's files: python3 made_up.py FOLDER INSTRUMENTS TRAYS PROCEDURES [SEED]

Trays come in families of near copies, and a procedure uses part of one to three of them.
"""
import random
import sys

sys.dont_write_bytecode = True
from sheets import write_sheet


def write_hospital(folder, instrument_count, tray_count, procedure_count, seed=1):
    rng = random.Random(seed)
    specialties = max(1, tray_count // 100)
    common = instrument_count // 25
    per_specialty = (instrument_count - common) // specialties

    def some_instrument(specialty):
        if rng.random() < 0.4:
            return int(common * rng.random() ** 2)
        return common + specialty * per_specialty + int(per_specialty * rng.random() ** 2)

    def some_lines(specialty, count):
        return {some_instrument(specialty): rng.choice([1, 1, 1, 2, 2, 4, 6]) for _ in range(count)}

    trays = []
    while len(trays) < tray_count:
        specialty = rng.randrange(specialties)
        family = some_lines(specialty, rng.randint(8, 80))
        for _ in range(min(rng.randint(1, 5), tray_count - len(trays))):
            kept = {each: count for each, count in family.items() if rng.random() < 0.9}
            trays.append((specialty, kept | some_lines(specialty, 4)))
    rng.shuffle(trays)

    needs = []
    for procedure in range(procedure_count):
        specialty, first = rng.choice(trays)
        related = [contents for other, contents in trays if other == specialty]
        for contents in [first] + rng.sample(related, min(rng.randint(0, 2), len(related))):
            for place, (each, count) in enumerate(contents.items()):
                # A tray's first instruments are used by nearly everyone, and its last by few.
                if place == 0 or rng.random() < 1.1 - 1.3 * place / len(contents):
                    emergency = "yes" if rng.random() < 0.03 else "no"
                    needs.append((f"P{procedure}", f"I{each}", rng.randint(1, count), emergency))
        if rng.random() < 0.3:
            needs.append((f"P{procedure}", f"I{some_instrument(specialty)}", 1, "no"))

    write_sheet(folder, "instruments", "instrument grams",
                [(f"I{each}", rng.randint(10, 90)) for each in range(instrument_count)])
    write_sheet(folder, "trays", "tray instrument quantity",
                [(f"T{tray}", f"I{each}", count)
                 for tray, (_, contents) in enumerate(trays) for each, count in contents.items()])
    write_sheet(folder, "procedures", "procedure per_year",
                [(f"P{each}", int(rng.lognormvariate(3, 1.3))) for each in range(procedure_count)])
    write_sheet(folder, "needs", "procedure instrument quantity emergency", needs)


if __name__ == "__main__":
    write_hospital(sys.argv[1], *map(int, sys.argv[2:]))
