#!/usr/bin/env python3
"""Gives random drawings to the built program, $PROGRAM, and checks its answers from outside.

It reads the printed rules as a person would, and checks that they give the printed matrix. It also
checks that a drawing is reproduced at its own size, and that transposing it transposes the matrix.
"""
from helpers.generators import random_drawing
from helpers.grids import transposed
from helpers.printed_rules import check_rules
from helpers.program import expand, lengths_asked_for
from helpers.seeds import check_many


def check_own_size(grid, matrix):
    for row, values in zip(grid, matrix):
        for word, value in zip(row, values):
            if word == "O" or word.isdigit():
                assert value == (0 if word == "O" else int(word)), word


def check(grid, rng, seen):
    for growth in [0, -1, 1, 4]:
        rows, columns = len(grid) + growth, len(grid[0]) + growth
        matrix, report, message = expand(grid, f"{rows}x{columns}")
        choices = lengths_asked_for(message)
        if choices:
            lengths = [f"-l{name}={rng.randint(2, 5)}" for name in choices]
            matrix, report, _ = expand(grid, f"{rows}x{columns}", *lengths)
        elif "n" not in sum(grid, []):
            flipped, _, _ = expand(transposed(grid), f"{columns}x{rows}")
            assert flipped == [list(column) for column in zip(*matrix)], f"transposed at {rows}x{columns}"
        if matrix:
            assert (len(matrix), {len(row) for row in matrix}) == (rows, {columns})
            check_rules(matrix, report)
            if growth == 0 and not choices:
                check_own_size(grid, matrix)
            seen["matrices"] += 1


def main():
    check_many(check, [(300, random_drawing)], ["matrices"], at_least=300)


if __name__ == "__main__":
    main()
