"""Runs $PROGRAM, and checks the plan that it prints against the CSV files by a tally of its own."""
import csv
import os
import re
import subprocess
from collections import Counter, defaultdict

DEFAULTS = {"max-grams": 10000, "clean": 0.5, "wrap": 2, "open": 6, "upkeep": 300}


def rows(folder, name):
    with open(f"{folder}/{name}.csv", newline="") as file:
        return list(csv.DictReader(file))


def read_makes(folder):
    """Returns the instrument that each row of instruments.csv counts as."""
    return {row["instrument"]: row.get("same_as") or row["instrument"] for row in rows(folder, "instruments")}


def read_grams(folder):
    """Returns the most that a piece of each instrument can weigh, whichever tray's make is packed."""
    counts_as = read_makes(folder)
    own = {row["instrument"]: int(row["grams"]) for row in rows(folder, "instruments")}
    weights = {name: [own[name]] for name in own if counts_as[name] == name}
    for make in {row["instrument"] for row in rows(folder, "trays") if int(row["quantity"])}:
        weights[counts_as[make]].append(own[make])
    return {name: max(each) for name, each in weights.items()}


def kits(folder, name, column, is_wanted=lambda row: True):
    found, counts_as = defaultdict(Counter), read_makes(folder)
    for row in filter(is_wanted, rows(folder, name)):
        found[row[column]][counts_as[row["instrument"]]] += int(row["quantity"])
    return found


def read_cards(folder):
    """Returns each procedure's set of trays, or None if there are no cards."""
    if not os.path.exists(f"{folder}/cards.csv"):
        return None
    cards = defaultdict(set)
    for row in rows(folder, "cards"):
        cards[row["procedure"]] |= {row["tray"]} - {""}
    return cards


def read_locks(folder):
    """Returns the locked trays, including those on locked cards, and the locked procedures."""
    listed = rows(folder, "locked") if os.path.exists(f"{folder}/locked.csv") else []
    trays, procedures = ({row["name"] for row in listed if row["kind"] == kind} for kind in ["tray", "procedure"])
    cards = read_cards(folder)
    return trays.union(*(cards[name] for name in procedures)), procedures


def number(text):
    return int(text.replace(",", "").replace(".", ""))


def read_packing_lists(packing, todays_trays, locked, grams, max_grams):
    """Returns the revised trays, and for each the names of today's trays that it's made from."""
    trays, made_from = {}, {}
    for block in [] if packing == "None." else packing.split("\n\n"):
        name, pieces, weight = re.match(r"(.*): ([\d,]+) instruments?, ([\d,]+) g", block).groups()
        sources = [name] + re.findall(r"merged with (.*)", block)
        lines = re.findall(r"^ *([\d,]+) +([\d,]+)  (.*)", block, flags=re.M)
        tray = Counter({each: number(pack) for pack, _, each in lines})
        stock = Counter({each: number(today) for _, today, each in lines})
        assert stock == sum((todays_trays[source] for source in sources), Counter()), name
        assert not tray - stock and sum(tray.values()) == number(pieces), name
        assert sum(grams[each] * n for each, n in tray.items()) == number(weight) <= max_grams, name
        assert (block.splitlines()[1] == "  locked") == (name in locked), name
        assert name not in locked or (sources == [name] and tray == todays_trays[name]), name
        trays[name], made_from[name] = tray, sources
    assert locked <= set(trays)
    return trays, made_from


def check_sources(tray, sources, todays_trays, cases, tray_order):
    """`cases` has how many of the tray's yearly cases open each of today's trays."""
    def rank(source):
        return -sum((tray & todays_trays[source]).values()), -cases[source], tray_order[source]

    assert sources == sorted(sources, key=rank), sources
    for source in sources:
        assert tray & todays_trays[source], sources
        tray = tray - todays_trays[source]


def follow_card_change(lines, opens, loose, tray_order, instrument_order):
    """Makes the listed changes to a card, each of which has to alter it, and returns the new one."""
    opens, loose, places = set(opens), Counter(loose), []
    for line in lines:
        verb, what = line[:13].strip(), line[13:]
        if verb == "wrapped":
            count, each, before = re.fullmatch(r"(\d+) x (.*) \(was (\d+)\)", what).groups()
            assert loose[each] == int(before) != int(count), line
            loose[each] = int(count)
            places.append((2, instrument_order[each]))
        else:
            assert (what in opens) == (verb == "remove"), line
            opens ^= {what}
            places.append((["remove", "add"].index(verb), tray_order[what]))
    assert places == sorted(set(places)), lines
    return sorted(opens, key=tray_order.get), +loose


class Year:
    """A year's work with one set of trays."""

    def __init__(self, trays):
        self.trays, self.packs = trays, Counter()
        self.opened = self.cleaned = self.surplus = 0

    def add(self, cases, needs, opens, loose):
        """Sets up a procedure's table, and returns its surplus."""
        table = sum((self.trays[tray] for tray in opens), loose)
        assert not needs - table and len(set(opens)) == len(opens)
        assert +loose == needs - (table - loose), "only what the trays lack is wrapped"
        surplus = sum((table - needs).values())
        self.opened += cases * len(opens)
        self.cleaned += cases * sum(table.values())
        self.surplus += cases * surplus
        self.packs.update({each: cases * n for each, n in loose.items()})
        return surplus

    def column(self, options):
        kinds, packs = len(self.trays), sum(self.packs.values())
        amounts = {"upkeep": kinds, "open": self.opened, "clean": self.cleaned, "wrap": packs}
        cents = sum(round(100 * options[price]) * n for price, n in amounts.items())
        return [kinds, self.opened, self.cleaned, self.surplus, packs, cents]


def run_and_audit(folder, chosen={}, must_save=True):
    arguments = [f"--{name}={value}" for name, value in chosen.items()]
    plan = subprocess.check_output([os.environ["PROGRAM"], folder] + arguments, text=True)
    options = DEFAULTS | chosen
    _, savings, changes, packing, retired, wrapped, picks, *about_cards = (
        part.strip("\n") for part in re.split(r"^[A-Z ]+\n\n", plan, flags=re.M))

    grams = read_grams(folder)
    per_year = {row["procedure"]: int(row["per_year"]) for row in rows(folder, "procedures")}
    needs = kits(folder, "needs", "procedure")
    emergency = kits(folder, "needs", "procedure", lambda row: row.get("emergency") == "yes")
    today = Year(kits(folder, "trays", "tray"))
    cards, (locked_trays, locked_procedures) = read_cards(folder), read_locks(folder)
    trays, made_from = read_packing_lists(packing, today.trays, locked_trays, grams, options["max-grams"])
    revised, whole_shelf = Year(trays), Counter()
    for contents in today.trays.values():
        whole_shelf.update(contents)
    sources = [source for each in made_from.values() for source in each]
    retired = [] if retired == "None." else retired.splitlines()
    assert sorted(sources + retired) == sorted(today.trays)

    basis = (f"Today is {'an estimate' if cards is None else 'from the cards'}. "
             f"Locked trays: {len(locked_trays):,}. Locked procedures: {len(locked_procedures):,}.")
    has_either = cards is not None or os.path.exists(f"{folder}/locked.csv")
    assert savings.splitlines()[10:] == ([basis] if has_either else [])

    tray_order, instrument_order = ({name: at for at, name in enumerate(names)} for names in [today.trays, grams])
    assert retired == sorted(retired, key=tray_order.get)
    if cards is None:
        assert not about_cards
    else:
        on_no_card, paragraphs = about_cards
        on_cards = set().union(*cards.values())
        assert on_no_card.splitlines() == ([tray for tray in today.trays if tray not in on_cards] or ["None."])
        paragraphs = [] if paragraphs == "None." else [each.splitlines() for each in paragraphs.split("\n\n")]
        card_changes = {name: lines for name, *lines in paragraphs}
        assert [each[0] for each in paragraphs] == [name for name in per_year if card_changes.get(name)]
        assert not locked_procedures & set(card_changes)

    blocks, shared_cases = picks.split("\n\n"), defaultdict(Counter)
    assert len(blocks) == len(per_year)
    for block, (name, cases) in zip(blocks, per_year.items()):
        assert block.startswith(f"{name}: {cases:,} a year\n")
        opens = re.findall(r"^  open +(.*)", block, flags=re.M)
        loose = Counter({each: int(n) for n, each in re.findall(r"wrapped +(\d+) x (.*)", block)})
        assert f"surplus    {revised.add(cases, needs[name], opens, loose)} a case" in block, name
        assert (block.splitlines()[1] == "  locked") == (name in locked_procedures), name
        assert cases or name in locked_procedures or all(trays[tray] & needs[name] for tray in opens), name
        planned = (opens, loose)
        marked = re.findall(r"^  emergency +(\d+) x (.*) \(included\)", block, flags=re.M)
        assert {each: int(n) for n, each in marked} == +emergency[name], name

        surplus, listed = re.search(r"today +(\d+) surplus, from (.*)", block).groups()
        opens = [] if listed == "no tray" else listed.split(" + ")
        loose = needs[name] - sum((today.trays[tray] for tray in opens), Counter())
        assert today.add(cases, needs[name], opens, loose) == int(surplus), name
        for tray in planned[0]:
            shared_cases[tray].update(dict.fromkeys(opens, cases))
        if cards is None:
            assert all(n == needs[name][each] - whole_shelf[each] for each, n in loose.items()), name
        else:
            assert opens == sorted(cards[name], key=tray_order.get), name
            lines = card_changes.get(name, [])
            assert follow_card_change(lines, opens, loose, tray_order, instrument_order) == planned, name

    for name, tray in trays.items():
        check_sources(tray, made_from[name], today.trays, shared_cases[name], tray_order)
        better_known = {other for other, cases in shared_cases[name].items() if cases > shared_cases[name][name]}
        assert name in locked_trays or all(tray - today.trays[other] for other in better_known & set(retired)), name

    listed = re.findall(r"^ *([\d,]+) +([\d,]+)  (.*)", wrapped, flags=re.M)
    assert {each: (number(packs), number(before)) for packs, before, each in listed} == {
        each: (packs, today.packs[each]) for each, packs in revised.packs.items()}

    table = [[number(cell) for cell in line.split()[-3:]] for line in savings.splitlines()[1:7]]
    assert table == [[a, b, a - b] for a, b in zip(today.column(options), revised.column(options))]
    assert sum(number(line.split()[-1]) for line in changes.splitlines()[1:]) == table[-1][2]
    assert table[-1][2] > 0 or (changes == "None." and not must_save)
