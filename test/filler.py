#!/usr/bin/env python3
"""Checks when the built program, $PROGRAM, takes diagonal dots as filler, and what it gives then.

Random drawings are compared with the same drawings with those dots rubbed out. The shapes that the
dots allow are read from the rules that are printed for a drawing's own size.
"""
import random
import re
import sys
from collections import Counter

from entries import evaluate
from large_zeros import tangle
from model import Model, blocks, is_entry, is_slanting, rubbed_out, words_of
from random_drawings import expand, own_lengths, random_drawing

CROSSING = "a large zero would spread beyond its own region"


def with_ones(grid, blank=""):
    return [["1" if is_entry(word) else word or blank for word in row] for row in grid]


def allows(sides, rows, columns):
    letters = {"m": rows, "n": columns if "n" in sides[1] else rows}
    return [evaluate(side, letters) for side in sides] == [rows, columns]


def check_zeros(grid, seen):
    """Where the entries stay put, rubbing the dots out turns no cells to 0 but the dots' own."""
    dotted = with_ones(grid)
    left = rubbed_out(dotted)
    for growth in [0, 2, 6]:
        size = f"{len(grid) + growth}x{len(grid[0]) + growth}"
        before, report, note = expand(dotted, size, *own_lengths(dotted, growth // 2))
        after, left_report, _ = expand(left, size, *own_lengths(left, growth // 2))
        if note or not after:
            continue
        models = Model(dotted, before, report), Model(left, after, left_report)
        places = [{entry: model.place(entry, model.size) for entry in model.places} for model in models]
        if places[0] == places[1]:
            dots = {cell for run in models[0].runs if is_slanting(run) for cell in models[0].cells(run)}
            zeros = [{cell for cell, value in words_of(matrix).items() if value == 0} for matrix in (before, after)]
            assert zeros[1] <= zeros[0] | dots, f"a large zero spreads at {size}"
            seen["large zeros that keep to their regions"] += bool(zeros[1])


def check(grid, rng, seen):
    height, width = len(grid), len(grid[0])
    report = expand(with_ones(grid, "O"), f"{height}x{width}", *own_lengths(with_ones(grid, "O")))[1]
    if not report:
        return
    sides = re.match(r"Size: (.*) by ([^,\n]*)", report).groups()
    left = rubbed_out(grid)
    first = min((cell for cell, word in words_of(grid).items() if word in ("\\", "/")), default=None)
    assert "filler" not in expand(grid, str(width + 1), *own_lengths(grid))[2]

    takes_filler = False
    for taller, wider in [(0, 0), (2, 2), (0, 1), (2, 0), (1, 3), (rng.randint(-2, 4), rng.randint(-2, 4))]:
        rows, columns = height + taller, width + wider
        size = f"{rows}x{columns}"
        if not first or allows(sides, rows, columns):
            assert "filler" not in expand(grid, size, *own_lengths(grid))[2], size
            seen["allowed shapes"] += 1
            continue

        matrix, rules, message = expand(grid, size, *own_lengths(left))
        expected = expand(left, size, *own_lengths(left))
        about = f"{size}: {message!r}, but without the dots {expected}"
        if matrix:
            note, _, others = message.partition("\n")
            assert "filler" in note and str(first) in note and (matrix, rules, others) == expected, about
            assert (len(matrix), {len(row) for row in matrix}) == (rows, {columns}), about
            seen["matrices"] += 1
            takes_filler = True
            continue

        shape, _, reason = message.partition(". Taking its diagonal dots as filler doesn't help: ")
        assert shape.startswith(f"dots: size {size} doesn't suit the drawing: its rows and columns are always {sides[0]} by {sides[1]}"), about
        if reason.startswith(CROSSING):
            assert "O" in sum(grid, []), about
            seen["large zeros that would cross"] += 1
        else:
            assert f"dots: {reason}" == expected[2] and not expected[0], about
            seen["other refusals"] += 1

    if takes_filler:
        check_zeros(grid, seen)


def main():
    count = int(sys.argv[1]) if len(sys.argv) > 1 else 600
    seen = Counter()
    for seed in range(count):
        rng = random.Random(seed)
        grid = rng.choice([blocks, random_drawing, tangle])(rng)

        # Rubbing dots out by hand can leave a 0 standing alone, so no entry is 0.
        share = rng.choice([0, 0.3, 0.6, 0.9, 1])
        grid = [[{"0": "3", "O": "O" if rng.random() < share else ""}.get(word, word) for word in row] for row in grid]
        try:
            check(grid, rng, seen)
        except AssertionError:
            print(f"seed {seed}:", *("".join(word.center(5) for word in row) for row in grid), sep="\n")
            raise
    print(dict(seen))
    kinds = ["allowed shapes", "matrices", "other refusals"]
    kinds += ["large zeros that would cross", "large zeros that keep to their regions"]
    assert all(seen[kind] >= count // 20 for kind in kinds), "a kind of case is too rare for this to show much"


if __name__ == "__main__":
    main()
