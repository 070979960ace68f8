#!/usr/bin/env python3
"""Compares the built program, $PROGRAM, with a slow model of when a large zero takes a band.

The drawings are tangles of runs among large zeros, with more entries beside the slanting runs' ends.
A 0 there is never a band, so the same drawing with 0s shows where the entries and the zeros go.
"""
import re

from helpers.generators import tangle
from helpers.grids import SIDES, is_entry, is_slanting, moved, runs_of, words_of
from helpers.program import expand, own_lengths
from helpers.seeds import check_many
from helpers.slow_model import Model, regions_of


def lost_bands(model, zeros):
    """Returns each pair of entries that meets README.md's three conditions."""
    ends = {end for run in model.runs for end in (run.start, run.end)}
    loose = [cell for cell, word in model.words.items() if is_entry(word) and word != "0" and cell not in ends]
    for run in filter(is_slanting, model.runs):
        firsts, lasts = ([cell for cell in loose if end in [moved(cell, side) for side in SIDES]] for end in run[:2])
        for first in firsts:
            for last in lasts:
                start, end = model.place(first, model.size), model.place(last, model.size)
                line = [moved(start, run.way, k) for k in range(1, int(end[0] - start[0]))]
                if moved(first, run.way, last[0] - first[0]) == last and zeros.intersection(line):
                    yield first, last


def regions_that_change(model, report, values):
    """Returns the regions that follow their border, and have an added entry other than 0 on it."""
    places = {entry: model.place(entry, model.size) for entry in model.places}
    regions = regions_of(model, places, max(model.ones)[0], model.width)
    fills = re.findall(r"\((large zero|from its border)\)", report)
    changed = {moved(cell, side) for cell, value in values.items() if value for side in SIDES}
    return [region for (region, _), fill in zip(regions, fills, strict=True) if fill != "large zero" and region & changed]


def check(grid, rng, seen):
    words = words_of(grid)
    tips = [end for run in runs_of(words) if is_slanting(run) for end in (run.start, run.end)]
    beside = [moved(tip, side) for tip in tips for side in SIDES if rng.random() < 0.4]
    added = {cell: rng.choice(["0", "1", "2"]) for cell in beside if words.get(cell) == "O"}

    def with_added(values):
        return [[values.get((i + 1, j + 1), word) for j, word in enumerate(row)] for i, row in enumerate(grid)]

    plain, typed = with_added(dict.fromkeys(added, "0")), with_added(added)
    for growth in [0, -1, 1, 4]:
        arguments = [f"{len(grid) + growth}x{len(grid[0]) + growth}", *own_lengths(plain, rng.choice([0, growth]))]
        ones, report, note = expand(plain, *arguments)
        if not ones or note:
            continue

        model = Model(typed, ones, report)
        values = {model.place(cell, model.size): int(word) for cell, word in added.items()}

        # Stretching can close in a new region, which gets no large zero. The 0s don't show what it holds.
        changing = regions_that_change(model, report, values) if "from its border" in report else []
        unknown = set().union(*changing)
        zeros = {cell for cell, value in model.ones.items() if value == 0 and cell not in values} - unknown
        matrix, _, message = expand(typed, *arguments)
        about = f"{arguments} {typed}: {message!r}"
        if any(f"starts at {min(region)} in the matrix has no determined value" in message for region in changing):
            assert not matrix, about
            seen["new regions refused"] += 1
        elif pairs := list(lost_bands(model, zeros)):
            assert "between the entries drawn at {} and {}. ".format(*min(pairs)) in message and not matrix, about
            seen["several lost bands" if len(pairs) > 1 else "one lost band"] += 1
        else:
            cells = words_of(matrix)
            assert cells == {**model.ones, **values, **{cell: cells.get(cell) for cell in unknown}}, about
            seen["matrices"] += 1


def main():
    check_many(check, [(400, tangle)], ["one lost band", "several lost bands", "matrices"], at_least=20)


if __name__ == "__main__":
    main()
