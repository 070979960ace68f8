#!/usr/bin/env python3
"""Checks when the built program, $PROGRAM, takes diagonal dots as filler, and what it gives then.

Random drawings are compared with the same drawings with those dots rubbed out. The shapes that the
dots allow are read from the rules that are printed for a drawing's own size.
"""
import re

from helpers.entries import evaluate, terms_of, value_of
from helpers.generators import blocks, framed, random_drawing, tangle
from helpers.grids import is_slanting, moved, part_holding, rubbed_out, runs_of, with_ones, words_of
from helpers.program import expand, own_lengths
from helpers.seeds import check_many
from helpers.slow_model import Model, objection_to_filler, regions_of

REPLACED = "a large zero would take the place of the dots at {} in the drawing\n"


def allows(sides, rows, columns):
    letters = {"m": rows, "n": columns if "n" in sides[1] else rows}
    return [evaluate(side, letters) for side in sides] == [rows, columns]


def zeros_of(matrix):
    return {cell for cell, value in words_of(matrix).items() if value == 0}


def dots_among_zeros(grid):
    """Returns the diagonal dots that would be in a large zero's region if they were rubbed out."""
    words = words_of(rubbed_out(grid))
    blanks = {cell for cell, word in words.items() if word in ("", "O")}
    dots = [cell for cell, word in words_of(grid).items() if word != words[cell]]
    return [cell for cell in dots if any(words[other] == "O" for other in part_holding(cell, blanks))]


def are_across_a_run(runs, border, other):
    """Whether some run has one of two regions on just one side, and the other on just the other."""
    sides = [[{side for side in (1, -1) if (run, side) in each} for each in (border, other)] for run in runs]
    return [{1}, {-1}] in sides or [{-1}, {1}] in sides


def wiped_out(grid, arguments, matrix, rules):
    """Returns a refusal for each region in the dots' place that's a large zero's, or doesn't give an end.

    `matrix` and `rules` are those of the drawing with the dots rubbed out. The regions in their place
    are found by typing large zeros there. One that has a zero already goes by the entries on its border,
    unless it's across a run from the dots' region.
    """
    left = with_ones(rubbed_out(grid))
    ones, report, _ = expand(left, *arguments)
    model = Model(left, ones, report)
    places = {entry: model.place(entry, model.size) for entry in model.places}
    drawn = regions_of(model, {entry: entry for entry in places}, len(grid), len(grid[0]))
    regions = regions_of(model, places, len(ones), len(ones[0]))
    formulas = re.findall(r"a\(i, j\) = (.*?)  ", rules.partition("Regions")[2])

    refusals = []
    for run in filter(is_slanting, runs_of(words_of(grid))):
        dots = [moved(run.start, run.way, k) for k in range(1, run.end[0] - run.start[0])]
        marked = [["O" if (i + 1, j + 1) in dots else word for j, word in enumerate(row)] for i, row in enumerate(left)]
        taken = zeros_of(expand(marked, *arguments)[0]) - zeros_of(ones)
        origins = [border for region, border in drawn if region & set(dots)]
        for (region, border), formula in zip(regions, formulas, strict=True):
            near = [origin for origin in origins if not are_across_a_run(model.runs, origin, border)]
            if region <= zeros_of(ones) and any(part in places for origin in near for part, _ in origin & border):
                refusals.append(REPLACED.format(dots[0]))
            for i, j in [places[run.start], places[run.end]] if region <= taken else []:
                value, given = words_of(matrix)[i, j], value_of(terms_of(formula, {**model.size, "i": i, "j": j}))
                if given != value:
                    refusals.append(
                        f"the run drawn from {run.start} to {run.end} ends in {value} at ({i}, {j}) in the matrix, "
                        f"but the rule of the region that would take its place gives {given} there\n"
                    )
    return refusals


def check_zeros(grid, seen):
    """Where the entries stay put, rubbing the dots out turns no cells to 0."""
    dotted = with_ones(grid)
    left = rubbed_out(dotted)
    for growth in [0, 2, 6]:
        size = f"{len(grid) + growth}x{len(grid[0]) + growth}"
        before, report, note = expand(dotted, size, *own_lengths(dotted, growth // 2))
        after, left_report, _ = expand(left, size, *own_lengths(left, growth // 2))
        if note or not after:
            continue
        models = Model(dotted, before, report), Model(left, after, left_report)
        places = [{entry: model.place(entry, model.size) for entry in model.places} for model in models]
        if places[0] == places[1]:
            assert zeros_of(after) <= zeros_of(before), f"a large zero spreads at {size}"
            seen["large zeros that keep to their regions"] += bool(zeros_of(after))


def check(grid, rng, seen):
    height, width = len(grid), len(grid[0])
    report = expand(with_ones(grid, "O"), f"{height}x{width}", *own_lengths(with_ones(grid, "O")))[1]
    if not report:
        return
    sides = re.match(r"Size: (.*) by ([^,\n]*)", report).groups()
    left = rubbed_out(grid)
    first = min((cell for cell, word in words_of(grid).items() if word in ("\\", "/")), default=None)
    assert "filler" not in expand(grid, str(width + 1), *own_lengths(grid))[2]

    objection = objection_to_filler(grid)
    takes_filler = False
    for taller, wider in [(0, 0), (2, 2), (0, 1), (2, 0), (1, 3), (rng.randint(-2, 4), rng.randint(-2, 4))]:
        rows, columns = height + taller, width + wider
        size = f"{rows}x{columns}"
        if not first or allows(sides, rows, columns):
            assert "filler" not in expand(grid, size, *own_lengths(grid))[2], size
            seen["allowed shapes"] += 1
            continue

        arguments = [size, *own_lengths(left)]
        matrix, rules, message = expand(grid, *arguments)
        expected = expand(left, *arguments)
        about = f"{size}: {message!r}, but without the dots {expected}"
        if objection:
            kind, reasons = "runs that stop short", [objection]
        elif crossed := dots_among_zeros(grid):
            kind, reasons = "large zeros in the dots' place", [REPLACED.format(crossed[0])]
        elif not expected[0]:
            kind, reasons = "other refusals", [expected[2].removeprefix("dots: ")]
        elif reasons := wiped_out(grid, arguments, *expected[:2]):
            kind = "rules that don't give the dots' ends"
        else:
            note, _, others = message.partition("\n")
            assert "filler" in note and str(first) in note and (matrix, rules, others) == expected, about
            assert (len(matrix), {len(row) for row in matrix}) == (rows, {columns}), about
            seen["matrices"] += 1
            takes_filler = True
            continue

        shape, _, reason = message.partition(". Taking its diagonal dots as filler doesn't help: ")
        assert shape.startswith(f"dots: size {size} doesn't suit the drawing: its rows and columns are always {sides[0]} by {sides[1]}"), about
        assert reason in reasons and not matrix, f"{about}: expected {reasons}"
        seen[kind] += 1

    if takes_filler:
        check_zeros(grid, seen)


def with_fewer_zeros(grid, rng):
    """Drops some large zeros. Rubbing dots out by hand can leave a 0 standing alone, so no entry is 0."""
    share = rng.choice([0, 0.3, 0.6, 0.9, 1])
    return [[{"0": "3", "O": "O" if rng.random() < share else ""}.get(word, word) for word in row] for row in grid]


def main():
    batches = [
        (600, lambda rng: with_fewer_zeros(rng.choice([blocks, random_drawing, tangle])(rng), rng)),
        # Those seldom close filler in with a frame, which it takes for a region's rule to miss the dots' ends.
        (300, lambda rng: with_fewer_zeros(framed(rng), rng)),
    ]
    kinds = ["allowed shapes", "matrices", "other refusals"]
    kinds += ["rules that don't give the dots' ends", "large zeros in the dots' place", "large zeros that keep to their regions"]
    check_many(check, batches, kinds, at_least=30)


if __name__ == "__main__":
    main()
