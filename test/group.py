"""Writes a made-up hospital group's files: python3 group.py FOLDER [SCALE] [SEED]

At scale 1 it has 20,250 instruments, 2,000 trays and 8,000 procedures in 40 specialties. The scale
multiplies the specialties, which all share the common instruments and a dozen basic trays.
"""
import random
import sys

sys.dont_write_bytecode = True
from sheets import write_sheet

COMMON, PER_SPECIALTY, BASIC_TRAYS = 250, 500, 12
KINDS = ["forceps", "clamp", "scissors", "retractor", "needle holder", "curette", "elevator"]


def write_group(folder, scale=1, seed=1):
    """Returns each procedure's card, which has the trays that its needs were drawn from."""
    rng = random.Random(seed)
    specialties = max(1, round(40 * scale))
    instruments = [f"Common {rng.choice(KINDS)} {n}" for n in range(COMMON)] + [
        f"Specialty {specialty} {rng.choice(KINDS)} {n}"
        for specialty in range(specialties) for n in range(PER_SPECIALTY)]

    def some_instrument(specialty):
        if specialty is None or rng.random() < 0.3:
            return int(COMMON * rng.random() ** 2)
        return COMMON + specialty * PER_SPECIALTY + rng.randrange(PER_SPECIALTY)

    def filled(lines, specialty, count):
        while len(lines) < count:
            lines.setdefault(some_instrument(specialty), rng.choice([1, 1, 1, 1, 2, 2, 2, 3, 4, 5, 6]))
        return lines

    def near_copy(lines, specialty):
        return filled({each: n for each, n in lines.items() if rng.random() < 0.9}, specialty, len(lines))

    def part_of(lines):
        used = rng.sample(sorted(lines), round(len(lines) * rng.uniform(0.2, 0.5)))
        return {each: rng.randint(1, lines[each]) for each in used}

    basic = [filled({}, None, rng.randint(30, 60)) for _ in range(BASIC_TRAYS)]
    trays = {f"Basic tray {n}": lines for n, lines in enumerate(basic)}
    procedures, needs, cards = [], [], {}
    for specialty in range(specialties):
        own = []
        while len(own) < 50:
            family = filled({}, specialty, rng.randint(10, 60))
            own += [family] + [near_copy(family, specialty) for _ in range(rng.randint(0, 3))]
        own = own[:50]
        trays |= {f"Specialty {specialty} tray {n}": lines for n, lines in enumerate(own)}
        tray_names = {id(lines): name for name, lines in trays.items()}

        for group in range(40):
            sources = [rng.choice(basic)] + rng.sample(own, rng.randint(1, 3))
            usual = {each: n for source in sources for each, n in part_of(source).items()}
            for surgeon in range(5):
                name = f"Specialty {specialty} procedure {group} (surgeon {surgeon})"
                cards[name] = [tray_names[id(source)] for source in sources]
                procedures.append((name, min(900, 1 + int(rng.lognormvariate(2, 1.4)))))
                lines = {each: n for each, n in usual.items() if rng.random() < 0.9}
                for _ in range(rng.randint(1, 3)):
                    lines.setdefault(rng.choice(sorted(rng.choice(sources))), 1)
                needs += [(name, instruments[each], n, "yes" if rng.random() < 0.04 else "no")
                          for each, n in lines.items()]

    write_sheet(folder, "instruments", "instrument grams",
                [(name, rng.randint(5, 40)) for name in instruments])
    write_sheet(folder, "trays", "tray instrument quantity",
                [(name, instruments[each], n) for name, lines in trays.items() for each, n in lines.items()])
    write_sheet(folder, "procedures", "procedure per_year", procedures)
    write_sheet(folder, "needs", "procedure instrument quantity emergency", needs)
    return cards


def write_pilot(folder, cards, locked_trays=0):
    """Locks the procedures of every specialty but one, and so many of that one's trays."""
    write_sheet(folder, "locked", "kind name",
                [("procedure", name) for name in cards if not name.startswith("Specialty 3 ")]
                + [("tray", f"Specialty 3 tray {n}") for n in range(locked_trays)])


if __name__ == "__main__":
    write_group(sys.argv[1], *map(float, sys.argv[2:3]), *map(int, sys.argv[3:]))
