#!/usr/bin/env python3
"""Gives random drawings to the built program, $PROGRAM, and checks its answers from outside.

It reads the printed rules as a person would, and checks that they give the printed matrix. It also
checks that a drawing is reproduced at its own size, and that transposing it transposes the matrix.
"""
import os
import random
import re
import subprocess
import sys
from fractions import Fraction

from entries import cell_value, evaluate, numbers_of, terms_of, value_of

DOTS = {(0, 1): "...", (1, 0): ":", (1, 1): "\\", (1, -1): "/"}


def random_drawing(rng):
    """Returns rows of words. Runs start and end at edges and at other entries where they can."""
    height = rng.randint(3, 7)
    width = height if rng.random() < 0.7 else rng.randint(3, 7)
    slopes = [rng.choice([0, 0, 1, -2]) for _ in range(2)]
    grid = [[""] * width for _ in range(height)]
    entries = []

    def write(i, j):
        if not grid[i][j]:
            grid[i][j] = str(20 + slopes[0] * i + slopes[1] * j) if rng.random() < 0.9 else "n"
            entries.append((i, j))

    for _ in range(rng.randint(1, 14)):
        corner = (rng.choice([0, 0, 0, 1, height - 1]), rng.choice([0, 0, 0, 1, width - 1]))
        i, j = rng.choice(entries) if entries and rng.random() < 0.6 else corner
        (down, right), dots = rng.choice(list(DOTS.items()))
        sign = rng.choice([1, -1])
        line = [(i + k * down * sign, j + k * right * sign) for k in range(rng.choice([3, 4, 9, 9, 9]))]
        line = [(a, b) for a, b in line if 0 <= a < height and 0 <= b < width]
        if len(line) < 3 or any(grid[a][b] for a, b in line[1:-1]):
            continue
        if any(grid[a][b] in DOTS.values() for a, b in (line[0], line[-1])):
            continue
        write(*line[0])
        write(*line[-1])
        for a, b in line[1:-1]:
            grid[a][b] = dots

    share = rng.choice([0, 0.3, 1])
    return [[word or ("O" if rng.random() < share else "") for word in row] for row in grid]


def transposed(rows):
    return [[{"...": ":", ":": "..."}.get(word, word) for word in column] for column in zip(*rows)]


def expand(grid, *arguments):
    text = "".join(" & ".join(row) + "\n" for row in grid)
    run = subprocess.run([os.environ["PROGRAM"], *arguments], input=text, capture_output=True, text=True)
    assert run.returncode in (0, 1), run.stderr
    assert run.returncode == 0 or (run.stdout == "" and run.stderr.startswith("dots: "))
    matrix, _, report = run.stdout.partition("\n\n")
    return [[cell_value(word) for word in line.split()] for line in matrix.splitlines()], report, run.stderr


def own_lengths(grid, growth=0):
    """Returns the options that give each length to choose as it's drawn, plus the growth."""
    message = expand(grid, "1")[2]
    choices = re.findall(r"--length (\w+)=N for the run drawn from \((\d+), (\d+)\) to \((\d+), (\d+)\)", message)
    return [f"-l{name}={1 + growth + max(int(c) - int(a), int(d) - int(b))}" for name, a, b, c, d in choices]


def part_holding(start, left):
    part, pending = set(), [start]
    while pending:
        i, j = pending.pop()
        if (i, j) in left and (i, j) not in part:
            part.add((i, j))
            pending += [(i + 1, j), (i - 1, j), (i, j + 1), (i, j - 1)]
    return part


def check_rules(matrix, report):
    size = {name: Fraction(value) for name, value in re.findall(r"(\w) = (\d+)", report.splitlines()[0])}
    values = {(i + 1, j + 1): value for i, row in enumerate(matrix) for j, value in enumerate(row)}
    at = {(i, j): {**size, "i": Fraction(i), "j": Fraction(j)} for i, j in values}
    walls, _, regions = report.partition("Regions")

    left = set(values)
    for row, column, formula, bounds in re.findall(r"a\((.*?), (.*?)\) = (.*?)(?:  +for (.*))?$", walls, re.M):
        cells = [c for c in values if evaluate(row, at[c]) == c[0] and evaluate(column, at[c]) == c[1]]
        cells = [c for c in cells if not bounds or evaluate(bounds, at[c])]
        terms = [terms_of(formula, at[c]) for c in cells]
        assert cells and [values[c] for c in cells] == [value_of(each) for each in terms], formula
        for numbers in zip(*map(numbers_of, terms)):
            assert len({b - a for a, b in zip(numbers, numbers[1:])}) <= 1, "uneven steps"
        left -= set(cells)

    explained = set()
    for formula, where in re.findall(r"a\(i, j\) = (.*?)  +(.*?)  +\(", regions):
        where, _, start = where.partition("in the part that holds ")
        conditions = [c for c in where.removeprefix("for ").split(", ") if c not in ("", "everywhere")]
        cells = {c for c in left if all(evaluate(condition, at[c]) for condition in conditions)}
        right = {c for c in cells if values[c] == value_of(terms_of(formula, at[c]))}
        assert right >= (part_holding(eval(start), left) if start else cells), formula
        explained |= right
    assert explained == left, "some cells have no rule"


def check_own_size(grid, matrix):
    for row, values in zip(grid, matrix):
        for word, value in zip(row, values):
            if word == "O" or word.isdigit():
                assert value == (0 if word == "O" else int(word)), word


def check(grid, rng):
    """Returns how many matrices were checked."""
    checked = 0
    for growth in [0, -1, 1, 4]:
        rows, columns = len(grid) + growth, len(grid[0]) + growth
        matrix, report, message = expand(grid, f"{rows}x{columns}")
        choices = re.findall(r"--length (\w+)=N", message)
        if choices:
            lengths = [f"-l{name}={rng.randint(2, 5)}" for name in choices]
            matrix, report, _ = expand(grid, f"{rows}x{columns}", *lengths)
        elif "n" not in sum(grid, []):
            flipped, _, _ = expand(transposed(grid), f"{columns}x{rows}")
            assert flipped == [list(column) for column in zip(*matrix)], f"transposed at {rows}x{columns}"
        if matrix:
            assert (len(matrix), {len(row) for row in matrix}) == (rows, {columns})
            check_rules(matrix, report)
            if growth == 0 and not choices:
                check_own_size(grid, matrix)
            checked += 1
    return checked


def main():
    count = int(sys.argv[1]) if len(sys.argv) > 1 else 300
    checked = 0
    for seed in range(count):
        rng = random.Random(seed)
        grid = random_drawing(rng)
        try:
            checked += check(grid, rng)
        except AssertionError:
            print(f"seed {seed}:", *("".join(word.center(5) for word in row) for row in grid), sep="\n")
            raise
    print(f"{checked} matrices checked")
    assert checked >= count, "too many drawings were refused for this to show much"


if __name__ == "__main__":
    main()
