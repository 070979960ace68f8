"""Reads the printed rules as a person would, and checks that they give the printed matrix."""
import re
from fractions import Fraction

from .entries import evaluate, numbers_of, terms_of, value_of
from .grids import part_holding


def check_rules(matrix, report):
    size = {name: Fraction(value) for name, value in re.findall(r"(\w) = (\d+)", report.splitlines()[0])}
    values = {(i + 1, j + 1): value for i, row in enumerate(matrix) for j, value in enumerate(row)}
    at = {(i, j): {**size, "i": Fraction(i), "j": Fraction(j)} for i, j in values}
    walls, _, regions = report.partition("Regions")

    left = set(values)
    for row, column, formula, bounds in re.findall(r"a\((.*?), (.*?)\) = (.*?)(?:  +for (.*))?$", walls, re.M):
        cells = [c for c in values if evaluate(row, at[c]) == c[0] and evaluate(column, at[c]) == c[1]]
        cells = [c for c in cells if not bounds or evaluate(bounds, at[c])]
        terms = [terms_of(formula, at[c]) for c in cells]
        assert cells and [values[c] for c in cells] == [value_of(each) for each in terms], formula
        for numbers in zip(*map(numbers_of, terms)):
            assert len({b - a for a, b in zip(numbers, numbers[1:])}) <= 1, "uneven steps"
        left -= set(cells)

    explained = set()
    for formula, where in re.findall(r"a\(i, j\) = (.*?)  +(.*?)  +\(", regions):
        where, _, start = where.partition("in the part that holds ")
        conditions = [c for c in where.removeprefix("for ").split(", ") if c not in ("", "everywhere")]
        cells = {c for c in left if all(evaluate(condition, at[c]) for condition in conditions)}
        right = {c for c in cells if values[c] == value_of(terms_of(formula, at[c]))}
        assert right >= (part_holding(eval(start), left) if start else cells), formula
        explained |= right
    assert explained == left, "some cells have no rule"
