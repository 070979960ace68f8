#!/usr/bin/env python3
"""Compares the built program, $PROGRAM, with the slow model of what runs mean, on random drawings.

The same drawing with a 1 for every entry shows whether its diagonal dots are filler, which filler.py
checks.
"""
import re

from helpers.generators import blocks, random_drawing, with_names, with_values
from helpers.grids import rubbed_out, with_ones, words_of
from helpers.printed_rules import check_rules
from helpers.program import expand, lengths_asked_for
from helpers.seeds import check_many
from helpers.slow_model import Model, is_whole, objection_to_filler


def check_size(grid, arguments, ones, report, is_filler, seen, mends_left=3):
    model = Model(rubbed_out(grid) if is_filler else grid, ones, report)
    matrix, rules, message = expand(grid, *arguments)
    about = f"{arguments} {grid}: {message!r}"
    assert ("filler" in message) == is_filler, about
    if is_filler and (objection := objection_to_filler(grid)):
        seen["filler beside runs that stop short"] += 1
        assert message.endswith(objection) and not matrix, about
        return

    for run in model.runs:
        if not model.are_alike(run.start, run.end) and not model.source(run):
            seen["runs with unlike ends"] += 1
            assert f"the run drawn from {run.start} to {run.end} can't step" in message, about
            return

    if misfits := model.misfits(seen):
        assert any(re.search(words, message) for _, _, words in misfits), f"{about}: expected {misfits}"

        # Few random terms fit, so try again with the values that would.
        if mends_left:
            for (i, j), fit, _ in misfits:
                grid[i - 1][j - 1] = fit
            check_size(grid, arguments, ones, report, is_filler, seen, mends_left - 1)
        return

    values, refusals, unknown = model.expected(seen)
    if matrix:
        assert not refusals, f"{about}: expected a refusal, {refusals}"
        wrong = [cell for cell, value in words_of(matrix).items() if values.get(cell, value) != value]
        assert not wrong, f"{about}: wrong values at {wrong}"
        assert all(map(is_whole, sum(matrix, []))), about
        seen["matrices with filler" if is_filler else "matrices"] += 1
        if is_filler:
            message = message.partition("\n")[2]
        assert message.partition(" goes")[0] == model.note(), about
        check_rules(matrix, rules)
    else:
        assert any(words in message for words in refusals + unknown), about
        if "whole" in message:
            seen["cells that aren't whole"] += 1


def check(grid, rng, seen):
    plain = with_ones(grid)
    for growth, wider in [(-1, 0), (0, 0), (1, 0), (2, 0), (4, 0), (0, 1), (2, -2), (1, 2)]:
        arguments = [f"{len(grid) + growth}x{len(grid[0]) + growth + wider}"]
        ones, report, message = expand(plain, *arguments)
        if choices := lengths_asked_for(message):
            arguments += [f"-l{name}={rng.randint(2, 3 + max(growth, 0))}" for name in choices]
            ones, report, message = expand(plain, *arguments)
        if ones:
            check_size([row[:] for row in grid], arguments, ones, report, "filler" in message, seen)
        else:
            assert not expand(grid, *arguments)[0], f"{arguments}: it's refused with a 1 for every entry"


def check_with(fill, more_kinds):
    """`fill` gives a drawing's entries their values."""

    def draw(rng, is_uniform=False):
        return fill(rng.choice([blocks, blocks, random_drawing])(rng), rng, is_uniform)

    batches = [
        (300, draw),
        # Diagonal dots with values of their own can't be filler, so these have one value for every entry.
        (50, lambda rng: draw(rng, is_uniform=True)),
    ]
    kinds = ["runs that stop short", "regions that they fill", "regions that they can't fill"]
    kinds += ["terms that fit", "terms that don't fit", "matrices", "matrices with filler"]
    kinds += ["filler beside runs that stop short", *more_kinds]
    check_many(check, batches, kinds, at_least=30)


def main():
    check_with(with_values, [])
    check_with(with_names, ["runs with unlike ends", "cells that aren't whole"])


if __name__ == "__main__":
    main()
