#!/usr/bin/env python3
"""Checks that a large zero fills its region and no other, in the built program, $PROGRAM.

The drawings are tangles of runs with a 1 for every entry, so a cell is 0 just where a zero fills it.
They're expanded at their own size, and at any other where each region still has the same border,
since there's no doubt then about which region is which. The regions are found a cell at a time.
"""
from helpers.generators import tangle
from helpers.printed_rules import check_rules
from helpers.program import expand, lengths_asked_for
from helpers.seeds import check_many
from helpers.slow_model import Model, regions_of


def check_zeros(grid, arguments, drawn, found, zeros, seen):
    """`found` has the regions of the matrix in the order of `drawn`, and `zeros` says which get one."""
    typed = [["" if word == "O" else word for word in row] for row in grid]
    for index in zeros:
        i, j = min(drawn[index])
        typed[i - 1][j - 1] = "O"
    matrix, report, message = expand(typed, *arguments)
    about = f"{arguments} {typed}: {message!r}"

    height, width = map(int, arguments[0].split("x"))
    others = [region for index, region in enumerate(found) if index not in zeros]
    opened = [min(region) for region in others if any(i in (1, height) or j in (1, width) for i, j in region)]
    if opened:
        assert f"starts at {min(opened)} in the matrix has no determined value" in message, about
        seen["open regions refused"] += 1
    else:
        expected = {cell for index in zeros for cell in found[index]}
        cells = [[(i + 1, j + 1) for j in range(width)] for i in range(height)]
        assert matrix == [[0 if cell in expected else 1 for cell in row] for row in cells], about
        check_rules(matrix, report)
        seen["closed regions left alone"] += len(others)


def check(grid, rng, seen):
    height, width = len(grid), len(grid[0])
    lengths = lengths_asked_for(expand(grid, f"{height}x{width}")[2])
    for growth in [0, -1, 1, 2, 6]:
        arguments = [f"{height + growth}x{width + growth}"]
        arguments += [f"-l{name}={length + rng.choice([0, growth])}" for name, length in lengths.items()]
        ones, report, message = expand(grid, *arguments)
        if not ones or "filler" in message:  # filler.py checks the large zeros beside filler.
            assert growth or "nothing says where" in message, f"it's refused at its own size: {message!r}"
            continue

        model = Model(grid, ones, report)
        places = {entry: tuple(map(int, model.place(entry, model.size))) for entry in model.places}
        drawn = regions_of(model, {entry: entry for entry in places}, height, width)
        found = regions_of(model, places, len(ones), len(ones[0]))
        if growth:
            by_border = {border: (region, border) for region, border in found}
            if len(found) != len(drawn) or len(by_border) != len(found) or set(by_border) != {b for _, b in drawn}:
                continue
            found = [by_border[border] for _, border in drawn]

        seen["other sizes" if growth else "own sizes"] += 1
        for index in range(len(drawn)):
            zeros = set(range(len(drawn))) - {index}
            check_zeros(grid, arguments, [r for r, _ in drawn], [r for r, _ in found], zeros, seen)


def main():
    batches = [
        (500, tangle),
        # Those seldom have a run that starts at the corner of another's end, where a zero could get through.
        (100, lambda rng: tangle(rng, at_corners=True)),
    ]
    kinds = ["own sizes", "other sizes", "open regions refused", "closed regions left alone"]
    check_many(check, batches, kinds, at_least=125)


if __name__ == "__main__":
    main()
