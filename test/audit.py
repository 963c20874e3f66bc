"""Runs $PROGRAM, and checks the plan that it prints against the CSV files by a tally of its own."""
import csv
import os
import re
import subprocess
from collections import Counter, defaultdict

from printed import Plan

DEFAULTS = {"max-grams": 10000, "clean": 0.5, "wrap": 2, "open": 6, "upkeep": 300}


def rows(folder, name):
    with open(f"{folder}/{name}.csv", newline="") as file:
        return list(csv.DictReader(file))


def read_makes(folder):
    """Returns the instrument that each row of instruments.csv counts as."""
    return {row["instrument"]: row.get("same_as") or row["instrument"] for row in rows(folder, "instruments")}


def read_grams(folder):
    """Returns the most that a piece of each instrument can weigh, whichever tray's make is packed."""
    counts_as = read_makes(folder)
    own = {row["instrument"]: int(row["grams"]) for row in rows(folder, "instruments")}
    weights = {name: [own[name]] for name in own if counts_as[name] == name}
    for make in {row["instrument"] for row in rows(folder, "trays") if int(row["quantity"])}:
        weights[counts_as[make]].append(own[make])
    return {name: max(each) for name, each in weights.items()}


def kits(folder, name, column, is_wanted=lambda row: True):
    found, counts_as = defaultdict(Counter), read_makes(folder)
    for row in filter(is_wanted, rows(folder, name)):
        found[row[column]][counts_as[row["instrument"]]] += int(row["quantity"])
    return found


def read_cards(folder):
    """Returns each procedure's set of trays, or None if there are no cards."""
    if not os.path.exists(f"{folder}/cards.csv"):
        return None
    cards = defaultdict(set)
    for row in rows(folder, "cards"):
        cards[row["procedure"]] |= {row["tray"]} - {""}
    return cards


def read_locks(folder):
    """Returns the locked trays, including those on locked cards, and the locked procedures."""
    listed = rows(folder, "locked") if os.path.exists(f"{folder}/locked.csv") else []
    trays, procedures = ({row["name"] for row in listed if row["kind"] == kind} for kind in ["tray", "procedure"])
    cards = read_cards(folder)
    return trays.union(*(cards[name] for name in procedures)), procedures


class Hospital:
    """What a folder's files say, with the makes of each instrument added together."""

    def __init__(self, folder):
        self.grams = read_grams(folder)
        self.trays = kits(folder, "trays", "tray")
        self.per_year = {row["procedure"]: int(row["per_year"]) for row in rows(folder, "procedures")}
        self.needs = kits(folder, "needs", "procedure")
        self.emergency = kits(folder, "needs", "procedure", lambda row: row.get("emergency") == "yes")
        self.cards = read_cards(folder)
        self.has_lock_file = os.path.exists(f"{folder}/locked.csv")
        self.locked_trays, self.locked_procedures = read_locks(folder)
        self.tray_order = {name: at for at, name in enumerate(self.trays)}
        self.instrument_order = {name: at for at, name in enumerate(self.grams)}

    def is_dormant(self, procedure):
        return self.per_year[procedure] == 0 and procedure not in self.locked_procedures

    def lacking(self, procedure, opens):
        """Returns what the procedure needs beyond these of today's trays."""
        return self.needs[procedure] - sum((self.trays[tray] for tray in opens), Counter())


class Year:
    """A year's work with one set of trays."""

    def __init__(self, trays):
        self.trays, self.packs = trays, Counter()
        self.opened = self.cleaned = self.surplus = 0

    def add(self, cases, needs, opens, loose):
        """Sets up a procedure's table, and returns its surplus."""
        table = sum((self.trays[tray] for tray in opens), loose)
        assert not needs - table and len(set(opens)) == len(opens)
        assert +loose == needs - (table - loose), "only what the trays lack is wrapped"
        surplus = sum((table - needs).values())
        self.opened += cases * len(opens)
        self.cleaned += cases * sum(table.values())
        self.surplus += cases * surplus
        self.packs.update({each: cases * n for each, n in loose.items()})
        return surplus

    def column(self, options):
        kinds, packs = len(self.trays), sum(self.packs.values())
        amounts = {"upkeep": kinds, "open": self.opened, "clean": self.cleaned, "wrap": packs}
        cents = sum(round(100 * options[price]) * n for price, n in amounts.items())
        return [kinds, self.opened, self.cleaned, self.surplus, packs, cents]


def check_packing_list(hospital, listed, max_grams):
    name, tray = listed.name, listed.contents
    assert listed.stock == sum((hospital.trays[source] for source in listed.sources), Counter()), name
    assert not tray - listed.stock and sum(tray.values()) == listed.pieces, name
    assert sum(hospital.grams[each] * n for each, n in tray.items()) == listed.grams <= max_grams, name
    assert listed.is_locked == (name in hospital.locked_trays), name
    assert not listed.is_locked or (listed.sources == [name] and tray == hospital.trays[name]), name


def check_trays_accounted_for(hospital, plan):
    """Each of today's trays goes into one revised tray or is retired, and the locked ones stay."""
    sources = [source for listed in plan.packing_lists for source in listed.sources]
    assert sorted(sources + plan.retired) == sorted(hospital.tray_order)
    assert plan.retired == sorted(plan.retired, key=hospital.tray_order.get)
    assert hospital.locked_trays <= {listed.name for listed in plan.packing_lists}


def check_pick_lists(hospital, plan):
    """Sets up each procedure's table, today and in the plan, and returns those two years' work."""
    trays = {listed.name: listed.contents for listed in plan.packing_lists}
    today, revised = Year(hospital.trays), Year(trays)
    assert len(plan.pick_lists) == len(hospital.per_year)
    for pick, (name, cases) in zip(plan.pick_lists, hospital.per_year.items()):
        needs = hospital.needs[name]
        assert pick.heading == f"{name}: {cases:,} a year"
        assert pick.is_locked == (name in hospital.locked_procedures), name
        assert pick.emergency == +hospital.emergency[name], name
        assert not hospital.is_dormant(name) or all(trays[tray] & needs for tray in pick.opens), name
        assert revised.add(cases, needs, pick.opens, pick.wrapped) == pick.surplus, name
        loose = hospital.lacking(name, pick.opens_today)
        assert today.add(cases, needs, pick.opens_today, loose) == pick.surplus_today, name
    return today, revised


def check_figures(plan, today, revised, options, must_save):
    assert plan.packs == {each: (packs, today.packs[each]) for each, packs in revised.packs.items()}
    assert plan.figures == [[a, b, a - b] for a, b in zip(today.column(options), revised.column(options))]
    saved = plan.figures[-1][2]
    assert sum(plan.accepted_savings) == saved
    assert saved > 0 or not (plan.has_changes or must_save)


def check_basis(hospital, plan):
    basis = (f"Today is {'an estimate' if hospital.cards is None else 'from the cards'}. "
             f"Locked trays: {len(hospital.locked_trays):,}. "
             f"Locked procedures: {len(hospital.locked_procedures):,}.")
    assert plan.basis == ([basis] if hospital.cards is not None or hospital.has_lock_file else [])


def check_estimate(hospital, plan):
    """Without cards, today wraps only what all the trays together lack."""
    assert plan.on_no_card is None and plan.card_changes is None
    whole_shelf = Counter()
    for contents in hospital.trays.values():
        whole_shelf.update(contents)
    for pick, name in zip(plan.pick_lists, hospital.per_year):
        loose = hospital.lacking(name, pick.opens_today)
        assert all(n == hospital.needs[name][each] - whole_shelf[each] for each, n in loose.items()), name


def check_cards(hospital, plan):
    """Today is what the cards say, and making the listed changes gives the plan's lists."""
    on_cards = set().union(*hospital.cards.values())
    assert plan.on_no_card == [tray for tray in hospital.trays if tray not in on_cards]
    changes = {name: lines for name, *lines in plan.card_changes}
    assert [name for name, *_ in plan.card_changes] == [name for name in hospital.per_year if changes.get(name)]
    assert not hospital.locked_procedures & set(changes)
    for pick, name in zip(plan.pick_lists, hospital.per_year):
        card = sorted(hospital.cards[name], key=hospital.tray_order.get)
        assert pick.opens_today == card, name
        changed = follow_card_change(hospital, changes.get(name, []), card, hospital.lacking(name, card))
        assert changed == (pick.opens, pick.wrapped), name


def follow_card_change(hospital, lines, opens, loose):
    """Makes the listed changes to a card, each of which has to alter it, and returns the new one."""
    opens, loose, places = set(opens), Counter(loose), []
    for line in lines:
        verb, what = line[:13].strip(), line[13:]
        if verb == "wrapped":
            count, each, before = re.fullmatch(r"(\d+) x (.*) \(was (\d+)\)", what).groups()
            assert loose[each] == int(before) != int(count), line
            loose[each] = int(count)
            places.append((2, hospital.instrument_order[each]))
        else:
            assert (what in opens) == (verb == "remove"), line
            opens ^= {what}
            places.append((["remove", "add"].index(verb), hospital.tray_order[what]))
    assert places == sorted(set(places)), lines
    return sorted(opens, key=hospital.tray_order.get), +loose


def check_names(hospital, plan):
    # By revised tray: how many of its yearly cases open each of today's trays.
    shared_cases, retired = defaultdict(Counter), set(plan.retired)
    for pick, cases in zip(plan.pick_lists, hospital.per_year.values()):
        for tray in pick.opens:
            shared_cases[tray].update(dict.fromkeys(pick.opens_today, cases))
    for listed in plan.packing_lists:
        check_sources(hospital, listed, shared_cases[listed.name])
        check_no_stand_in(hospital, listed, shared_cases[listed.name], retired)


def check_sources(hospital, listed, cases):
    """The sources are in the order of filling, and each adds something to those before it."""
    def rank(source):
        return -sum((listed.contents & hospital.trays[source]).values()), -cases[source], hospital.tray_order[source]

    assert listed.sources == sorted(listed.sources, key=rank), listed.sources
    lacking = listed.contents
    for source in listed.sources:
        assert lacking & hospital.trays[source], listed.sources
        lacking = lacking - hospital.trays[source]


def check_no_stand_in(hospital, listed, cases, retired):
    """No retired tray holds an unlocked tray's whole list, and is better known to its cases."""
    better_known = {other for other in cases if cases[other] > cases[listed.name]} & retired
    assert listed.is_locked or all(listed.contents - hospital.trays[other] for other in better_known), listed.name


def audit(hospital, plan, options, must_save):
    for listed in plan.packing_lists:
        check_packing_list(hospital, listed, options["max-grams"])
    check_trays_accounted_for(hospital, plan)
    today, revised = check_pick_lists(hospital, plan)
    check_figures(plan, today, revised, options, must_save)
    check_basis(hospital, plan)
    if hospital.cards is None:
        check_estimate(hospital, plan)
    else:
        check_cards(hospital, plan)
    check_names(hospital, plan)


def run_and_audit(folder, chosen={}, must_save=True):
    arguments = [f"--{name}={value}" for name, value in chosen.items()]
    printed = subprocess.check_output([os.environ["PROGRAM"], folder] + arguments, text=True)
    audit(Hospital(folder), Plan(printed), DEFAULTS | chosen, must_save)
