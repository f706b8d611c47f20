#!/usr/bin/env python3
"""Opens very large families in the built program, and compares, edits, joins, merges and exports
them, and reads their family history.

The expected shares come from a table of Python's own fractions.
"""
import functools, json, os, random, re, select, sys, time
import xml.dom.minidom
from fractions import Fraction

from terminal import output_until_closed, start

DOWN, RIGHT, LEFT, END = "\x1b[B", "\x1b[C", "\x1b[D", "\x1b[F"
ROWS, COLUMNS = 30, 120


def village(width, generations):
    """Each generation pairs off at random, so that soon everybody is everybody's cousin."""
    rng = random.Random(1)
    people, places, couples, pairs = [], [], [], []
    for generation in range(generations):
        first = len(people)
        for at in range(width):
            parents = pairs[at // 2] if pairs else []
            sex = ["male", "female"][at % 2]
            people.append({"name": f"P{first + at}", "sex": sex, "birth_parents": parents})
            places.append({"generation": generation, "column": 2 * at})
        women = rng.sample(range(first + 1, first + width, 2), width // 2)
        pairs = [[man, woman] for man, woman in zip(range(first, first + width, 2), women)]
        couples += [{"first": min(pair), "second": max(pair)} for pair in pairs]
    return {"family": {"people": people, "couples": couples}, "places": places}


def share_of_last_siblings(people, width):
    shares = [[Fraction(a == b) for b in range(width)] for a in range(width)]
    for first in range(width, len(people), width):
        parents = [[id % width for id in p["birth_parents"]] for p in people[first : first + width]]
        shares = [
            [
                1 + shares[mine[0]][mine[1]] / 2 if a == b
                else sum(shares[x][y] for x in mine for y in theirs) / 4
                for b, theirs in enumerate(parents)
            ]
            for a, mine in enumerate(parents)
        ]
    return shares[0][1]


def shares_in(people):
    """Returns the share of any two people. Parents have to come before their children."""

    @functools.cache
    def share(a, b):
        parents = people[max(a, b)]["birth_parents"]
        if a == b:
            return 1 + share(*parents) / 2 if parents else Fraction(1)
        return sum((share(parent, min(a, b)) for parent in parents), Fraction(0)) / 2

    return share


class Program:
    def __init__(self, file):
        self.child, self.terminal = start([file], ROWS, COLUMNS)
        self.output = b""

    def screen(self):
        """Plays the output so far, which only moves the cursor, erases and writes text."""
        cells, row, column = [[" "] * COLUMNS for _ in range(ROWS)], 0, 0
        pieces = re.findall(r"\x1b\[([0-?]*)[ -/]*([@-~])|([^\0-\x1f])", self.output.decode(errors="ignore"))
        for arguments, command, char in pieces:
            if command == "H":
                row, column = (int(number) - 1 for number in (arguments or "1;1").split(";"))
            elif command == "K":
                first = 0 if arguments == "2" else column
                cells[row][first:] = " " * (COLUMNS - first)
            elif char and column < COLUMNS:
                cells[row][column] = char
                column += 1
        return "\n".join("".join(line).rstrip() for line in cells)

    def press(self, keys, expected):
        started = time.monotonic()
        os.write(self.terminal, keys.encode())
        while expected not in self.screen():
            if not select.select([self.terminal], [], [], 60)[0]:
                sys.exit(f"it didn't show {expected!r}, but:\n{self.screen()}")
            while select.select([self.terminal], [], [], 0.05)[0]:
                self.output += os.read(self.terminal, 1 << 16)
        print(f"{time.monotonic() - started:6.2f} s  {expected[:50]}", flush=True)

    def quit(self):
        os.write(self.terminal, b"q")
        self.output += b"".join(output_until_closed(self.terminal))
        assert self.child.wait() == 0


def try_village(width, generations):
    print(f"{generations} generations of {width}")
    chart = village(width, generations)
    with open("village.json", "w") as file:
        json.dump(chart, file)
    share = share_of_last_siblings(chart["family"]["people"], width)

    program = Program("village.json")
    try:
        program.press("", "I-1 P0, male.")
        program.press(DOWN * generations + LEFT * width + " ", "Now go to a second person")
        program.press(RIGHT, f"{share} (")
        program.press("\t", "Line 1 of")
        program.press("\x1b", "Born to")
        program.press("asf", "Added Ada")
        program.press("t", "The chart is tidy")
        program.press("asf", "Added Bea")
        program.press("m" + RIGHT, "Moving")
        program.press("\re", "Exported")
        program.quit()
    finally:
        program.child.kill()

    with open("village.json") as file:
        assert len(json.load(file)["family"]["people"]) == width * generations + 2
    with open("village.chart.txt", encoding="utf-8") as file:
        assert f"P{width * generations - 1}" in file.read()
    xml.dom.minidom.parse("village.chart.svg")


def try_history(width, generations):
    print(f"{generations} generations of {width}, with 100 affected")
    chart = village(width, generations)
    people = chart["family"]["people"]
    proband = len(people) - 1
    affected = random.Random(2).sample(range(len(people) // 2, proband), 100)
    people[proband]["marks"] = {"is_proband": True}
    for id in affected:
        people[id]["marks"] = {"status": "affected", "is_deceased": True, "age": 100}
    with open("marked.json", "w") as file:
        json.dump(chart, file)

    program = Program("marked.json")
    try:
        program.press("", "I-1 P0, male.")
        program.press("cd", "I-1 P0, male, deceased.")
        program.press("arf", "Added Ada")
        program.press("f", f"Family history of P{proband}")
        program.press(END, "Affected relatives by birth")
        program.press("\x1be", "Exported")
        program.quit()
    finally:
        program.child.kill()

    with open("marked.chart.txt", encoding="utf-8") as file:
        history = file.read().split("\n\n")[-1].splitlines()
    rows = [re.match(r"\S+ P(\d+), affected, d\. 100 y.*?(?:\. ([\d/]+), [a-z ]+)?\.$", line) for line in history]
    share = shares_in(people)
    expected = sorted(((id, share(proband, id)) for id in affected), key=lambda row: (-row[1], row[0]))
    assert [(int(row[1]), Fraction(row[2] or 0)) for row in rows if row] == expected
    texts = xml.dom.minidom.parse("marked.chart.svg").getElementsByTagName("text")
    assert [text.firstChild.data for text in texts[-len(history) :]] == history


def try_merge(width, generations):
    print(f"{generations} generations of {width}, with a founder entered twice")
    chart = village(width, generations)
    people = chart["family"]["people"]
    with open("twice.json", "w") as file:
        json.dump(chart, file)

    # P2 stays in this table, with no children, so that nobody's position changes.
    for person in people:
        person["birth_parents"] = [0 if parent == 2 else parent for parent in person["birth_parents"]]
    share = share_of_last_siblings(people, width)

    program = Program("twice.json")
    try:
        program.press("", "I-1 P0, male.")
        program.press(" " + RIGHT * 2 + "j", "Make P2 P0's")
        program.press("m", "Merged P2 into P0.")
        program.press(DOWN * generations + LEFT * width + " ", "Now go to a second person")
        program.press(RIGHT, f"{share} (")
        program.quit()
    finally:
        program.child.kill()

    with open("twice.json") as file:
        saved = json.load(file)["family"]["people"]
    assert {p["name"]: [saved[id]["name"] for id in p["birth_parents"]] for p in saved} == {
        p["name"]: [f"P{id}" for id in p["birth_parents"]] for p in people if p["name"] != "P2"
    }


def try_in_laws(width, generations):
    print(f"two families of {generations} generations of {width}, one placed above the other")
    chart, lower = village(width, generations), village(width, generations)
    people, size = chart["family"]["people"], width * generations
    for id, (person, place) in enumerate(zip(lower["family"]["people"], lower["places"]), size):
        parents = [size + parent for parent in person["birth_parents"]]
        people.append({**person, "name": f"P{id}", "birth_parents": parents, "marks": {"status": "affected"}})
        chart["places"].append({"generation": generations + place["generation"], "column": place["column"] - 1})
    chart["family"]["couples"] += [{end: size + id for end, id in couple.items()} for couple in lower["family"]["couples"]]
    people[size - 1]["marks"] = {"is_proband": True}
    with open("in-laws.json", "w") as file:
        json.dump(chart, file)

    program = Program("in-laws.json")
    try:
        program.press("", "I-1 P0, male.")
        program.press(" " + DOWN * generations + LEFT * width + "j", f"Make P{size} P0's")
        program.press("r", "(I-" + f"{width + 1}) partner.")
        program.press("f", f"Family history of P{size - 1}")
        program.press("\x1be", "Exported")
        program.quit()
    finally:
        program.child.kill()

    # The lower family was one column to the left, so that's the shorter way out.
    with open("in-laws.json") as file:
        assert json.load(file)["places"] == chart["places"][:size] + [
            {**place, "column": place["column"] - 2 * width} for place in lower["places"]
        ]
    with open("in-laws.chart.txt", encoding="utf-8") as file:
        assert sum(", affected: " in line and "'s partner" in line for line in file) == size


try_village(width=200, generations=5)
try_village(width=20, generations=50)
try_history(width=200, generations=5)
try_history(width=50, generations=20)
try_merge(width=200, generations=5)
try_merge(width=20, generations=50)
try_in_laws(width=50, generations=10)
try_in_laws(width=10, generations=50)
