#!/usr/bin/env python3
"""Checks that a large zero fills its region and no other, in the built program, $PROGRAM.

The drawings are tangles of runs with a 1 for every entry, so a cell is 0 just where a zero fills it.
They're expanded at their own size, and at any other where each region still has the same border,
since there's no doubt then about which region is which. The regions are found a cell at a time.
"""
import random
import re
import sys
from collections import Counter

from model import SIDES, Model, moved
from random_drawings import DOTS, check_rules, expand

CORNERS = [(1, 1), (1, -1), (-1, 1), (-1, -1)]


def tangle(rng, at_corners=False):
    """Returns rows of words. Most of the runs slant, so that they can cross. Some start beside an entry, or at its corner."""
    height = rng.randint(5, 10)
    width = height if rng.random() < 0.7 else rng.randint(5, 10)
    words = {(i, j): "O" for i in range(height) for j in range(width)}
    for _ in range(rng.randint(3, 20)):
        entries = [cell for cell, word in words.items() if word == "1"]
        start = tuple(rng.choice([0, side - 1, rng.randrange(side)]) for side in (height, width))
        if entries and at_corners:
            start = moved(rng.choice(entries), rng.choice(CORNERS))
        elif entries and rng.random() < 0.5:
            start = moved(rng.choice(entries), rng.choice(SIDES), rng.choice([0, 0, 1]))
        way, sign = rng.choice([*DOTS, (1, 1), (1, -1)]), rng.choice([1, -1])
        line = [moved(start, way, k * sign) for k in range(rng.choice([3, 4, 5, 7, 10, 10, 10]))]
        line = [cell for cell in line if cell in words]
        if len(line) < 3 or any(words[cell] != "O" for cell in line[1:-1]):
            continue
        if {words[line[0]], words[line[-1]]} <= {"O", "1"}:
            words.update({**dict.fromkeys(line, DOTS[way]), line[0]: "1", line[-1]: "1"})
    return [[words[i, j] for j in range(width)] for i in range(height)]


def regions_of(model, places, height, width):
    """Returns each region's cells and border, in reading order."""
    cells = {}
    for run in model.runs:
        cells[run] = [places[run.start]]
        while cells[run][-1] != places[run.end]:
            cells[run].append(moved(cells[run][-1], run.way))
    left = {(i + 1, j + 1) for i in range(height) for j in range(width)}
    left = left.difference(places.values(), *cells.values())

    found = []
    for region in model.regions(left, cells):
        border = {(entry, side) for entry in places for side in SIDES if moved(places[entry], side) in region}
        for run in model.runs:
            beside = {side for cell in cells[run][1:-1] for side in SIDES if moved(cell, side) in region}
            border |= {(run, run.way[0] * right - run.way[1] * down) for down, right in beside}
        found.append((region, frozenset(border)))
    return found


def check_zeros(grid, arguments, drawn, found, zeros, seen):
    """`found` has the regions of the matrix in the order of `drawn`, and `zeros` says which get one."""
    typed = [["" if word == "O" else word for word in row] for row in grid]
    for index in zeros:
        i, j = min(drawn[index])
        typed[i - 1][j - 1] = "O"
    matrix, report, message = expand(typed, *arguments)
    about = f"{arguments} {typed}: {message!r}"

    height, width = map(int, arguments[0].split("x"))
    others = [region for index, region in enumerate(found) if index not in zeros]
    opened = [min(region) for region in others if any(i in (1, height) or j in (1, width) for i, j in region)]
    if opened:
        assert f"starts at {min(opened)} in the matrix has no determined value" in message, about
        seen["open regions refused"] += 1
    else:
        expected = {cell for index in zeros for cell in found[index]}
        cells = [[(i + 1, j + 1) for j in range(width)] for i in range(height)]
        assert matrix == [[0 if cell in expected else 1 for cell in row] for row in cells], about
        check_rules(matrix, report)
        seen["closed regions left alone"] += len(others)


def check(grid, rng, seen):
    height, width = len(grid), len(grid[0])
    message = expand(grid, f"{height}x{width}")[2]
    choices = re.findall(r"--length (\w+)=N for the run drawn from \((\d+), (\d+)\) to \((\d+), (\d+)\)", message)
    lengths = {name: 1 + max(int(c) - int(a), int(d) - int(b)) for name, a, b, c, d in choices}
    for growth in [0, -1, 1, 2, 6]:
        arguments = [f"{height + growth}x{width + growth}"]
        arguments += [f"-l{name}={length + rng.choice([0, growth])}" for name, length in lengths.items()]
        ones, report, message = expand(grid, *arguments)
        if not ones or "filler" in message:  # filler.py checks the large zeros beside filler.
            assert growth or "nothing says where" in message, f"it's refused at its own size: {message!r}"
            continue

        model = Model(grid, ones, report)
        places = {entry: tuple(map(int, model.place(entry, model.size))) for entry in model.places}
        drawn = regions_of(model, {entry: entry for entry in places}, height, width)
        found = regions_of(model, places, len(ones), len(ones[0]))
        if growth:
            by_border = {border: (region, border) for region, border in found}
            if len(found) != len(drawn) or len(by_border) != len(found) or set(by_border) != {b for _, b in drawn}:
                continue
            found = [by_border[border] for _, border in drawn]

        seen["other sizes" if growth else "own sizes"] += 1
        for index in range(len(drawn)):
            zeros = set(range(len(drawn))) - {index}
            check_zeros(grid, arguments, [r for r, _ in drawn], [r for r, _ in found], zeros, seen)


def main():
    count = int(sys.argv[1]) if len(sys.argv) > 1 else 500
    seen = Counter()
    for seed in range(count + count // 5):
        rng = random.Random(seed)
        grid = tangle(rng, at_corners=seed >= count)
        try:
            check(grid, rng, seen)
        except AssertionError:
            print(f"seed {seed}:", *("".join(word.center(5) for word in row) for row in grid), sep="\n")
            raise
    print(dict(seen))
    kinds = ["own sizes", "other sizes", "open regions refused", "closed regions left alone"]
    assert all(seen[kind] >= count // 4 for kind in kinds), "a kind of case is too rare for this to show much"


if __name__ == "__main__":
    main()
