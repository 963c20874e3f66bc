"""Parses a printed plan. audit.py decides whether it's right."""
import re
from collections import Counter
from dataclasses import dataclass

TITLES = ["SAVINGS", "ACCEPTED CHANGES", "PACKING LISTS", "RETIRED TRAYS", "WRAPPED SEPARATELY",
          "WHAT EACH PROCEDURE OPENS", "ON NO CARD TODAY", "CARD CHANGES"]


def number(text):
    """An amount of money comes out in cents."""
    return int(text.replace(",", "").replace(".", ""))


def split_sections(plan):
    """Returns each section's paragraphs by its title. One that says "None." has none.

    A tray's name can look just like a title. So only the next title that's due counts as one, and
    only once the section before it has had a paragraph.
    """
    first, *paragraphs = plan.removesuffix("\n").split("\n\n")
    assert first == TITLES[0] and "\n\n\n" not in plan
    sections = [[]]
    for paragraph in paragraphs:
        if sections[-1] and [paragraph] == TITLES[len(sections):len(sections) + 1]:
            sections.append([])
        else:
            sections[-1].append(paragraph)
    assert sections[-1]
    return {title: [] if body == ["None."] else body for title, body in zip(TITLES, sections)}


def lines_of(paragraphs):
    """Returns the lines of a section that has one paragraph at most."""
    assert len(paragraphs) <= 1, paragraphs
    return "".join(paragraphs).splitlines()


def counts_in(table):
    """Returns the two numbers on each instrument's row, from a table's lines."""
    assert not table or table[0].endswith("Today  Instrument"), table
    rows = (re.fullmatch(r" *([\d,]+) +([\d,]+)  (.*)", line).groups() for line in table[1:])
    return {each: (number(revised), number(today)) for revised, today, each in rows}


@dataclass
class PackingList:
    name: str
    pieces: int
    grams: int
    is_locked: bool
    sources: list  # today's trays that it's made from, starting with its own name
    contents: Counter
    stock: Counter  # the Today column


PACKING_LIST = re.compile(
    r"(.*): ([\d,]+) instruments?, ([\d,]+) g\n(  locked\n)?((?:  merged with .*\n)*)(?s:(.*))")


def parse_packing_list(block):
    name, pieces, grams, locked, merged, table = PACKING_LIST.fullmatch(block).groups()
    counts = counts_in(table.splitlines())
    return PackingList(
        name, number(pieces), number(grams),
        is_locked=locked is not None,
        sources=[name] + re.findall(r"  merged with (.*)", merged),
        contents=Counter({each: pack for each, (pack, _) in counts.items()}),
        stock=Counter({each: today for each, (_, today) in counts.items()}))


@dataclass
class PickList:
    heading: str
    is_locked: bool
    opens: list
    wrapped: Counter
    emergency: dict
    surplus: int
    opens_today: list
    surplus_today: int


PICK_LIST = re.compile(
    r"(.*)\n(  locked\n)?((?:  open .*\n)*)((?:  wrapped .*\n)*)((?:  emergency .*\n)*)"
    r"  surplus    (0|[1-9]\d*) a case\n  today      (\d+) surplus, from (.*)")


def parse_pick_list(block):
    heading, locked, opens, wrapped, marked, surplus, surplus_today, listed = PICK_LIST.fullmatch(block).groups()
    return PickList(
        heading,
        is_locked=locked is not None,
        opens=re.findall(r"  open +(.*)", opens),
        wrapped=Counter({each: int(n) for n, each in re.findall(r"  wrapped +(\d+) x (.*)", wrapped)}),
        emergency={each: int(n) for n, each in re.findall(r"  emergency +(\d+) x (.*) \(included\)", marked)},
        surplus=int(surplus),
        opens_today=[] if listed == "no tray" else listed.split(" + "),
        surplus_today=int(surplus_today))


class Plan:
    def __init__(self, text):
        sections = split_sections(text)
        table, prices = (paragraph.splitlines() for paragraph in sections["SAVINGS"])
        assert "Weight limit" in prices[1], prices
        changes = lines_of(sections["ACCEPTED CHANGES"])
        self.figures = [[number(cell) for cell in line.split()[-3:]] for line in table[1:]]
        self.basis = prices[2:]  # what follows the prices and the limit
        self.has_changes = bool(changes)
        self.accepted_savings = [number(line.split()[-1]) for line in changes[1:]]
        self.packing_lists = [parse_packing_list(block) for block in sections["PACKING LISTS"]]
        self.retired = lines_of(sections["RETIRED TRAYS"])
        self.packs = counts_in(lines_of(sections["WRAPPED SEPARATELY"]))
        self.pick_lists = [parse_pick_list(block) for block in sections["WHAT EACH PROCEDURE OPENS"]]

        # A plan without cards has neither of these. A card change is a name, and then its lines.
        self.on_no_card = self.card_changes = None
        if "ON NO CARD TODAY" in sections:
            self.on_no_card = lines_of(sections["ON NO CARD TODAY"])
            self.card_changes = [block.splitlines() for block in sections["CARD CHANGES"]]
