#!/usr/bin/env python3
"""Runs $PROGRAM on a map the size of a whole country, and rides every strip that it prints.

This knows only the map and the printed words, so it also covers reading the files and drawing.
"""
import os
import random
import re
import subprocess
from dataclasses import dataclass, field

SIDE = 100  # 10,000 junctions, with a river after every tenth column
MIDDLE = 49  # the column before the middle river
RIDERS = 300
rng = random.Random(1)


def name(x, y):
    return f"{(x * 7 + y * 13) % 99 + 1} P{x}-{y}"


# (from, to) gives (meters, crossing), for each direction in which a link can be ridden.
links = {}
lines = [f"junction {name(x, y)}" for x in range(SIDE) for y in range(SIDE)]
groups = {"Flood": [], "Rhine": []}


def add_link(a, b, is_one_way=False, crossing=None):
    meters = rng.randint(200, 4000)
    links[a, b] = (meters, crossing)
    if not is_one_way:
        links[b, a] = (meters, crossing)
    arrow = "->" if is_one_way else "<->"
    lines.append(f"link {a} {arrow} {b}: {meters} m" + (f", {crossing}" if crossing else ""))


for x in range(SIDE):
    for y in range(SIDE):
        if y + 1 < SIDE:
            add_link(name(x, y), name(x, y + 1))
        if x + 1 < SIDE and x % 10 != 9:
            ends = [name(x, y), name(x + 1, y)]
            rng.shuffle(ends)
            add_link(*ends, is_one_way=rng.random() < 0.3)
        elif x + 1 < SIDE and y % 8 == 0:
            kind = rng.choice(["ferry", "bridge"])
            add_link(name(x, y), name(x + 1, y), crossing=f"{kind} X{x}-{y}")
            if kind == "ferry":
                groups["Flood"].append(f"{kind} X{x}-{y}")
            if x == MIDDLE:
                groups["Rhine"].append(f"{kind} X{x}-{y}")

for group, crossings in groups.items():
    lines.append(f"group {group}: " + ", ".join(crossing.split()[1] for crossing in crossings))

with open("map", "w") as file:
    file.write("\n".join(lines))

# Each rider's home, stops and work.
commutes = {}
with open("riders", "w") as file:
    for number in range(RIDERS):
        x, y = rng.randrange(SIDE - 25), rng.randrange(SIDE - 25)
        spots = [name(x + at % 25, y + at // 25) for at in rng.sample(range(25 * 25), 2 + number % 3)]
        commutes[f"R{number}"] = spots
        file.write(f"rider R{number}\nhome {spots[0]}\nwork {spots[-1]}\n")
        file.writelines(f"stop {stop}\n" for stop in spots[1:-1])


@dataclass
class Entry:
    junction: str
    leg: int
    meters: int
    crossing: str
    is_stop: bool = False
    detours: list = field(default_factory=list)


def read_entries(rows):
    entries, leg, crossing = [], None, None
    for row in rows:
        if found := re.fullmatch(r": +\+(\d+) m", row):
            leg = int(found[1])
        elif found := re.fullmatch(r"\((\d+)\) +(\d+) m", row):
            entries.append(Entry(found[1], leg, int(found[2]), crossing))
            leg, crossing = None, None
        elif re.fullmatch(r"P\d+-\d+", row):
            entries[-1].junction += " " + row
        elif row.startswith("~ "):
            crossing = row[2:]
        elif row == "* Stop here":
            entries[-1].is_stop = True
        elif found := re.search(r"Take detour (\w+\*?)", row):
            entries[-1].detours.append(found[1])

    for before, entry in zip(entries, entries[1:]):
        assert links[before.junction, entry.junction] == (entry.leg, entry.crossing), entry
        assert before.meters + entry.leg == entry.meters, entry
    return entries


def run(*options):
    """Returns the output and the warnings."""
    command = [os.environ["PROGRAM"], "map", "riders", *options]
    done = subprocess.run(command, capture_output=True, encoding="utf-8", timeout=120)
    assert done.returncode == 0, done.stderr
    return done.stdout, done.stderr.splitlines()


def read_strips(*options):
    """Returns each strip's entries and words by its rider and label, and the warnings."""
    text, warnings = run(*options)
    assert {len(line) for line in text.splitlines()} == {0, 21}
    strips = {}
    for strip in text.split("\n\n"):
        rows = [line[1:-1].strip() for line in strip.splitlines() if line.startswith("|")]
        rider, label, _ = rows[0].split()
        assert (rider, label) not in strips
        rows = [row for row in rows if not re.fullmatch(rf"{rider} {re.escape(label)} \d+/\d+", row)]
        strips[rider, label] = (read_entries(rows), " ".join(rows))

    # The page has the same junctions, distances and place names as the text, in the same order.
    assert run(*options, "--html", "page") == ("", warnings)
    with open("page", encoding="utf-8") as file:
        page = file.read()
    on_page = re.findall(r">(\d+)</text>\n.*?>(?:\+(\d+) m)?</text>\n.*?>(\d+) m</text>\n.*?>(P.*?)<", page)
    assert on_page == [
        (entry.junction.split()[0], str(entry.leg or ""), str(entry.meters), entry.junction.split()[1])
        for entries, _ in strips.values()
        for entry in entries
    ]
    return strips, warnings


def stops(entries):
    return [entry.junction for entry in entries if entry.is_stop]


def check_detour(usual, leaves_at, around, words):
    """Rides the whole commute with the detour's crossing closed, and returns that crossing."""
    closed = re.search(r"if (\w+ \S+) is closed", words)[1]
    rejoin = re.search(r"Rejoin the ride [a-z ]+ at (\d+) m", words)
    rejoins_at = [entry.meters for entry in usual].index(int(rejoin[1])) if rejoin else len(usual) - 1
    rest = usual[rejoins_at + 1:]
    assert (around[0].junction, around[0].meters) == (usual[leaves_at].junction, usual[leaves_at].meters)
    assert around[-1].junction == usual[rejoins_at].junction
    assert all(entry.crossing != closed for entry in around + rest)
    assert any(entry.crossing == closed for entry in usual[leaves_at + 1:])
    assert stops(usual[:leaves_at + 1] + around + rest) == stops(usual)
    assert f"{around[-1].meters + sum(entry.leg for entry in rest)} m in all" in words
    return closed


def check_ride(strips, rider, label, wanted):
    """Checks a ride and its detours, and returns how many of those it has."""
    usual, _ = strips[rider, label]
    assert [usual[0].junction, *stops(usual), usual[-1].junction] == wanted
    assert usual[0].meters == 0
    avoided = [
        check_detour(usual, at, *strips[rider, letter])
        for at, entry in enumerate(usual)
        for letter in entry.detours
    ]
    assert sorted(avoided) == sorted(entry.crossing for entry in usual if entry.crossing)
    return len(avoided)


rides = [
    (rider, label, wanted)
    for rider, spots in commutes.items()
    for label, wanted in [("work", spots), ("home", spots[::-1])]
]
everyday, warnings = read_strips()
detours = sum(check_ride(everyday, *ride) for ride in rides)
assert warnings == [] and detours > RIDERS and len(everyday) == 2 * RIDERS + detours


def is_west(junction):
    return int(re.search(r"P(\d+)", junction)[1]) <= MIDDLE


# With every ferry and the whole of the middle river closed, each rider keeps to one bank.
strips, warnings = read_strips("--closed", "flood", "--closed", "rhine")
for (_, label), (entries, words) in strips.items():
    assert label.endswith("*") and "! Closed: Flood, Rhine" in words
    assert not any(entry.crossing in groups["Flood"] + groups["Rhine"] for entry in entries)

detours, skips, no_rides = 0, 0, []
for rider, label, wanted in rides:
    entries, words = strips[rider, label + "*"]
    title = {"work": "ride to work", "home": "ride home"}[label]
    if is_west(wanted[0]) != is_west(wanted[-1]):
        assert words == f"{rider}: no {title} ! Closed: Flood, Rhine"
        no_rides.append(f"strips: warning: the closures leave no way for {rider}'s {title}")
        continue

    kept = [spot for spot in wanted if is_west(spot) == is_west(wanted[0])]
    detours += check_ride(strips, rider, label + "*", kept)
    assert re.findall(r"Skips the stop at (\d+ \S+)", words) == [spot for spot in wanted if spot not in kept]
    skips += len(wanted) - len(kept)
    extra = entries[-1].meters - everyday[rider, label][0][-1].meters
    assert words.endswith(f" {abs(extra)} m {'less' if extra < 0 else 'more'} than usual")

assert warnings == no_rides and len(strips) == 2 * RIDERS + detours
assert detours > RIDERS and skips > 10 and len(no_rides) > 10
