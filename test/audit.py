"""Checks a printed plan against the CSV files, by a plain tally that shares nothing with the program."""
import csv
import re
from collections import Counter, defaultdict

# The default prices, in cents.
CLEAN, WRAP, OPEN, UPKEEP = 50, 200, 600, 30000


def rows(folder, name):
    with open(f"{folder}/{name}.csv", newline="") as file:
        return list(csv.DictReader(file))


def kits(folder, name, column):
    found = defaultdict(Counter)
    for row in rows(folder, name):
        found[row[column]][row["instrument"]] += int(row["quantity"])
    return found


def number(text):
    return int(text.replace(",", "").replace(".", ""))


def audit(folder, plan, max_grams):
    grams = {row["instrument"]: int(row["grams"]) for row in rows(folder, "instruments")}
    per_year = {row["procedure"]: int(row["per_year"]) for row in rows(folder, "procedures")}
    todays_trays = kits(folder, "trays", "tray")
    needs = kits(folder, "needs", "procedure")
    _, savings, changes, packing, retired, wrapped, picks = (
        part.strip("\n") for part in re.split(r"^[A-Z ]+\n\n", plan, flags=re.M))

    trays, accounted_for = {}, [] if retired == "None." else retired.splitlines()
    for block in packing.split("\n\n"):
        name, pieces, weight = re.match(r"(.*): (\d+) instruments?, ([\d,]+) g", block).groups()
        sources = [name] + re.findall(r"merged with (.*)", block)
        lines = re.findall(r"^ +(\d+) +(\d+)  (.*)", block, flags=re.M)
        tray = Counter({each: int(pack) for pack, _, each in lines})
        stock = Counter({each: int(today) for _, today, each in lines})
        assert stock == sum((todays_trays[source] for source in sources), Counter()), name
        assert not tray - stock and sum(tray.values()) == int(pieces), name
        assert sum(grams[each] * n for each, n in tray.items()) == number(weight) <= max_grams, name
        trays[name] = tray
        accounted_for += sources
    assert sorted(accounted_for) == sorted(todays_trays)

    opened = cleaned = surplus = 0
    packs, supplied = Counter(), []
    for block in picks.split("\n\n"):
        name = re.match(r"(.*): [\d,]+ a year", block)[1]
        opens = re.findall(r"^  open +(.*)", block, flags=re.M)
        loose = Counter({each: int(n) for n, each in re.findall(r"wrapped +(\d+) x (.*)", block)})
        table = sum((trays[tray] for tray in opens), loose)
        assert not needs[name] - table, name
        left = sum((table - needs[name]).values())
        assert left == int(re.search(r"surplus +(\d+)", block)[1]), name
        opened += per_year[name] * len(opens)
        cleaned += per_year[name] * sum(table.values())
        surplus += per_year[name] * left
        packs.update({each: per_year[name] * n for each, n in loose.items()})
        supplied.append(name)
    assert supplied == list(per_year)

    listed = re.findall(r"^ *([\d,]+) +[\d,]+  (.*)", wrapped, flags=re.M)
    assert {each: number(n) for n, each in listed} == dict(packs)

    cost = UPKEEP * len(trays) + OPEN * opened + CLEAN * cleaned + WRAP * sum(packs.values())
    table = [[number(cell) for cell in line.split()[-3:]] for line in savings.splitlines()[1:7]]
    expected = [len(trays), opened, cleaned, surplus, sum(packs.values()), cost]
    assert [revised for _, revised, _ in table] == expected
    assert all(today - revised == saved for today, revised, saved in table)
    assert sum(number(line.split()[-1]) for line in changes.splitlines()[1:]) == table[-1][2] > 0
