#!/usr/bin/env python3
"""Compares the built program, $PROGRAM, with a slow model of what runs mean, on random drawings.

The model follows the words of README.md, a cell at a time. It doesn't know how a drawing stretches,
so it takes the places of the entries from the same drawing with a 1 for every entry, and also
whether its diagonal dots are filler, which filler.py checks. It has no algebra, and finds out what's
true in letters by putting in huge numbers.
"""
import random
import re
import sys
from collections import Counter, namedtuple
from fractions import Fraction
from functools import cache
from itertools import combinations

from entries import Name, added_up, evaluate, numbers_of, terms_of, value_of, written
from random_drawings import DOTS, check_rules, expand, own_lengths, random_drawing

SIDES = [(0, 1), (1, 0), (0, -1), (-1, 0)]
Run = namedtuple("Run", "start end way")


def moved(cell, way, times=1):
    return cell[0] + times * way[0], cell[1] + times * way[1]


def words_of(grid):
    return {(i + 1, j + 1): word for i, row in enumerate(grid) for j, word in enumerate(row)}


def is_entry(word):
    return word not in ("", "O", *DOTS.values())


def is_slanting(run):
    return 0 not in run.way


def rubbed_out(grid):
    return [["" if word in ("\\", "/") else word for word in row] for row in grid]


def with_ones(grid, blank=""):
    return [["1" if is_entry(word) else word or blank for word in row] for row in grid]


def runs_of(words):
    runs = []
    for start in filter(lambda cell: is_entry(words[cell]), words):
        for way, dots in DOTS.items():
            end = moved(start, way)
            while words.get(end) == dots:
                end = moved(end, way)
            if end != moved(start, way):
                runs.append(Run(start, end, way))
    return runs


def blocks(rng):
    """Returns rows and columns of entries, which are side by side or have dots between them."""
    lines = ["e.e", "ee.e", "e.ee", "ee.ee", "e.e.e", "e.ee.e"]
    rows, columns = rng.choice(lines), rng.choice(lines)
    grid = [[""] * len(columns) for _ in rows]
    for i, row in enumerate(rows):
        for j, column in enumerate(columns):
            word = {"ee": "1", "e.": "...", ".e": ":"}.get(row + column)
            if word is None:
                grid[i][j] = rng.choice(["\\", "\\", "\\", "/", "/", "", "O"])
            elif word == "1" or i in (0, len(rows) - 1) or j in (0, len(columns) - 1) or rng.random() < 0.7:
                grid[i][j] = word
    return grid


PLAIN = ["0", "0", "1", "1", "2", "n", "n-1", "2n", "n^2", "n^2-1"]

# The entries in each of these are alike. i and j stand for an entry's own row and column.
FAMILIES = [
    ["x", "x", "2x", "-x", "nx-x", "x^n", "x^0", "1-x", "x/2+n"],
    ["a_1", "a_2", "a_n", "a_0", "-a_n", "a_{n-1}", "na_1^n", "a_{i}", "a_{j}^{i}"],
    ["b_{1,1}", "b_{1,n}", "b_{n,n}", "b_{i,j}", "b_{j,i}^{j-1}", "1-b_{i,j}"],
    ["a_1-a_2", "a_n-a_3", "a_1+a_n", "a_{i}-a_{j}+1", "2a_{i}+a_{j+1}"],
    ["λ_1x+b", "λ_nx^n-b", "λ_{i}x^{j}+b/2"],
]


def with_names(grid, rng, is_uniform=False):
    """Takes most entries from one family. Some slanting runs' ends come from another."""
    usual, other = rng.sample(FAMILIES + [PLAIN], 2)
    grid = with_values(grid, rng, is_uniform, usual + ["0"] * rng.choice([0, 2]), rng.choice([usual, other]))

    def index(at, lines):
        """Counts from the start as far as the first dots, and otherwise from the end."""
        dots = [k for k, line in enumerate(lines) if not any(map(is_entry, line))]
        return str(at + 1) if not dots or at < dots[0] else f"n-{len(lines) - at - 1}"

    columns = list(zip(*grid))
    return [
        [word.replace("i", index(i, grid)).replace("j", index(j, columns)) for j, word in enumerate(row)]
        for i, row in enumerate(grid)
    ]


@cache
def read(word, n, huge_n):
    """Returns an entry's named terms, which are added up in letters, and then its plain part."""
    terms, general = terms_of(word, {"n": n}), terms_of(word, {"n": huge_n})
    result = []
    for _, names in added_up(general):
        same = [term for term, other in zip(terms, general) if other[1] == names]
        result.append((Fraction(sum(amount for amount, _ in same)), same[0][1] if names else ()))
    return result


def form(terms):
    """Entries are alike if they have the same form."""
    return [[(name.letter, len(name.subscripts)) for name in names] for _, names in terms]


def stepped(terms, steps, times):
    """Adds a multiple of its step to each number."""
    numbers = iter([number + times * step for number, step in zip(numbers_of(terms), steps)])
    return [
        (next(numbers), tuple(Name(n.letter, tuple(next(numbers) for _ in n.subscripts), next(numbers)) for n in names))
        for _, names in terms
    ]


def is_whole(value):
    return not re.search(r"\{[^}]*/", str(value))


def with_values(grid, rng, is_uniform=False, pool=PLAIN, tip_pool=PLAIN):
    """Gives most entries one value, except at the ends of slanting runs. If it's uniform, they all get it."""
    if is_uniform:
        pool = tip_pool = [rng.choice(pool)]
    words = words_of(grid)
    runs = runs_of(words)
    ends = {end for run in runs for end in (run.start, run.end)}
    tips = {end for run in runs if is_slanting(run) for end in (run.start, run.end)}
    pools = {False: pool, True: tip_pool}
    usual = {is_tip: rng.choice(pools[is_tip]) for is_tip in pools}
    share = rng.choice([0.5, 0.9, 1])
    for (i, j), word in words.items():
        if is_entry(word):
            word = usual[(i, j) in tips] if rng.random() < share else rng.choice(pools[(i, j) in tips])
            could_stand_alone = (i, j) not in ends and not any(
                is_entry(words.get(moved((i, j), side), "")) for side in SIDES
            )
            grid[i - 1][j - 1] = "3" if word == "0" and could_stand_alone else word
    return grid


class Model:
    """A drawing at one size. `ones` and `report` are the output for it with a 1 for every entry."""

    def __init__(self, grid, ones, report):
        self.words = words_of(grid)
        self.runs = runs_of(self.words)
        self.tips = {end for run in self.runs if is_slanting(run) for end in (run.start, run.end)}
        self.ones = words_of(ones)
        self.width = len(ones[0])
        self.size = {name: Fraction(value) for name, value in re.findall(r"(\w) = (\d+)", report.splitlines()[0])}
        rng = random.Random(0)
        self.huge = [{name: Fraction(rng.randrange(10**30)) for name in self.size} for _ in range(2)]

        self.places = {}
        ranges = re.findall(r"a\((.*?), (.*?)\) = 1 +for (.*) <= [ij] <= (.*)", report)
        for run, (row, column, first, last) in zip(self.runs, ranges):
            self.places[run.start], self.places[run.end] = (row, column, first), (row, column, last)
        others = [cell for cell, word in self.words.items() if is_entry(word) and cell not in self.places]
        for cell, (row, column) in zip(others, re.findall(r"a\((.*?), (.*?)\) = [01]$", report, re.M)):
            self.places[cell] = (row, column, "0")

    def place(self, entry, letters):
        row, column, index = self.places[entry]
        index = evaluate(index, letters)
        return tuple(evaluate(part, {**letters, "i": index, "j": index}) for part in (row, column))

    def terms(self, entry, letters):
        return read(self.words[entry], *(at.get("n", Fraction(self.width)) for at in (letters, self.huge[0])))

    def value(self, entry, letters):
        return value_of(self.terms(entry, letters))

    def are_alike(self, a, b):
        return form(self.terms(a, self.size)) == form(self.terms(b, self.size))

    def steps(self, run, letters):
        axis = 0 if run.way[0] else 1
        return self.place(run.end, letters)[axis] - self.place(run.start, letters)[axis]

    def step(self, run, letters):
        """Returns the step of each number."""
        first, last = (numbers_of(self.terms(end, letters)) for end in (run.start, run.end))
        return [(b - a) / self.steps(run, letters) for a, b in zip(first, last)]

    def source(self, run):
        """Returns the end that gives a run its value if it stops short, and otherwise None."""
        huge = self.huge[0]
        others = [end for end in (run.start, run.end) if end not in self.tips]
        if is_slanting(run) or len(others) != 1:
            return None
        value = self.value(others[0], huge)
        is_constant = any(value == self.value(r.start, huge) == self.value(r.end, huge) for r in self.runs)
        is_uneven = not self.are_alike(run.start, run.end) or any(s.denominator > 10**9 for s in self.step(run, huge))
        if (value == 0 or is_constant) and is_uneven:
            return others[0]
        return None

    def cells(self, run):
        """Returns the value of each cell of a run, with both of its ends."""
        start, first, step = self.place(run.start, self.size), self.terms(run.start, self.size), self.step(run, self.size)
        steps = int(self.steps(run, self.size))
        if source := self.source(run):
            values = [self.value(end, self.size) for end in [run.start, *[source] * (steps - 1), run.end]]
        else:
            values = [value_of(stepped(first, step, k)) for k in range(steps + 1)]
        return {moved(start, run.way, k): value for k, value in enumerate(values)}

    def misfits(self, seen):
        """Returns each written term that doesn't carry on its run, with what would, and a message's pattern."""
        found = []
        for run in self.runs:
            if self.source(run) or self.step(run, self.huge[0]) == self.step(run, self.huge[1]):
                continue
            step = self.step(run, self.size)
            for end, sign in [(run.start, -1), (run.end, 1)]:
                entry = moved(end, run.way, sign)
                if entry not in self.places or any(r.way == run.way and entry in (r.start, r.end) for r in self.runs):
                    continue
                if self.place(entry, self.size) != moved(self.place(end, self.size), run.way, sign):
                    continue
                if not self.are_alike(entry, end):
                    continue
                fit, value = stepped(self.terms(end, self.size), step, sign), self.terms(entry, self.size)
                seen["terms that fit" if value == fit else "terms that don't fit"] += 1
                if value != fit:
                    message = (
                        re.escape(f"the entry drawn at {entry} doesn't carry on the run drawn from {run.start} to {run.end}: ")
                        + f"at this size the run's step is {step[0] if len(step) == 1 else '.*'}, "
                        + re.escape(f"so the entry would have to be {written(fit)}, and not {written(value)}")
                    )
                    found.append((entry, written(fit), message))
        return found

    def regions(self, left, cells):
        """Cells are joined by their sides, or by their corners in a band between runs that lie side by side."""
        on = {way: {cell for run in self.runs if run.way == way for cell in cells[run]} for way in DOTS}
        bands = set()
        for a, b in combinations(filter(is_slanting, self.runs), 2):
            pairs = [(cell, moved(cell, (1, -a.way[1]), sign)) for cell in cells[a] for sign in (1, -1)]
            facing = [frozenset(pair) for pair in pairs if pair[1] in cells[b]]
            if a.way == b.way and len(facing) > 1:
                bands.update(facing)

        left = set(left)
        while left:
            region, pending = set(), [min(left)]
            while pending:
                i, j = cell = pending.pop()
                if cell in left:
                    left.remove(cell)
                    region.add(cell)
                    pending += [moved(cell, side) for side in SIDES]
                    for down, right in [(1, 1), (1, -1), (-1, 1), (-1, -1)]:
                        walls = {(i + down, j), (i, j + right)}
                        if walls in bands and not walls <= on[1, -down * right]:
                            pending.append((i + down, j + right))
            yield region

    def borders(self, region, run, cells):
        """Whether a region is beside a straight run's dots, or beside an end and drawn along it."""
        for side in [run.way[::-1], moved((0, 0), run.way[::-1], -1)]:
            if any(moved(cell, side) in region for cell in list(cells)[1:-1]):
                return True
            for end, inward in [(run.start, 1), (run.end, -1)]:
                drawn = [self.words.get(moved(cell, side)) for cell in (end, moved(end, run.way, inward))]
                if moved(self.place(end, self.size), side) in region and set(drawn) <= {"", "O"}:
                    return True
        return False

    def expected(self, seen):
        """Returns the values that are known, and the words of a refusal if one is due.

        Regions that follow an alike border are left out, and the refusals that they may get are returned.
        """
        entries = {entry: self.place(entry, self.size) for entry in self.places}
        cells = {run: self.cells(run) for run in self.runs}
        short = [run for run in self.runs if self.source(run)]
        seen["runs that stop short"] += len(short)
        values = {cell: self.value(entry, self.size) for entry, cell in entries.items()}
        refusals = []
        for run in self.runs:
            if any(values.setdefault(cell, value) != value for cell, value in cells[run].items()):
                refusals.append("disagrees with itself")
            values = {**cells[run], **values}
        for (i, j), value in values.items():
            if not is_whole(value):
                refusals.append(f"the cell ({i}, {j}) in the matrix would be {value}, but subscripts and powers have to be whole")

        unknown = []
        for region in self.regions(set(self.ones) - set(values), cells):
            around = {moved(cell, side) for cell in region for side in SIDES}
            undetermined = f"the region that starts at {min(region)} in the matrix has no determined value"
            fills = {
                self.value(self.source(run), self.size)
                for run in short
                if self.borders(region, run, cells[run])
                or any(moved(entries[self.source(run)], run.way[::-1], sign) in region for sign in (1, -1))
            }
            if self.ones[min(region)] == 0:
                fills = {0}
            elif not fills:
                border = [entry for entry in entries if entries[entry] in around]
                border += [run.start for run in self.runs if around & set(list(cells[run])[1:-1])]
                if all(self.are_alike(border[0], entry) for entry in border):
                    unknown += [undetermined, *(f"the cell {cell} in the matrix would be" for cell in region)]
                else:
                    seen["regions with unlike borders"] += 1
                    refusals.append(undetermined)
                continue
            else:
                fills |= {self.value(e, self.size) for e in entries if entries[e] in around and e not in self.tips}
                for run in self.runs:
                    if not is_slanting(run) and run not in short and self.borders(region, run, cells[run]):
                        fills |= set(cells[run].values())
                seen["regions that they fill" if len(fills) == 1 else "regions that they can't fill"] += 1

            if len(fills) == 1:
                values.update(dict.fromkeys(region, min(fills)))
            else:
                refusals.append(undetermined)
        return values, refusals, unknown

    def note(self):
        for run in self.runs:
            ends = numbers_of(self.terms(run.start, self.size) + self.terms(run.end, self.size))
            if not self.source(run) and all(end.denominator == 1 for end in ends):
                if any(step.denominator != 1 for step in self.step(run, self.size)):
                    return f"dots: note: the run drawn from {run.start} to {run.end}"
        return ""


def objection_to_filler(grid):
    """Returns why the diagonal dots can't be filler, if a run stops short while they're runs."""
    plain = with_ones(grid, "O")
    ones, report, _ = expand(plain, f"{len(grid)}x{len(grid[0])}", *own_lengths(plain))
    model = Model(grid, ones, report)
    for run in filter(model.source, model.runs):
        return f"the run drawn from {run.start} to {run.end} stops short, and it wouldn't without them\n"


def check_size(grid, arguments, ones, report, is_filler, seen, mends_left=3):
    model = Model(rubbed_out(grid) if is_filler else grid, ones, report)
    matrix, rules, message = expand(grid, *arguments)
    about = f"{arguments} {grid}: {message!r}"
    assert ("filler" in message) == is_filler, about
    if is_filler and (objection := objection_to_filler(grid)):
        seen["filler beside runs that stop short"] += 1
        assert message.endswith(objection) and not matrix, about
        return

    for run in model.runs:
        if not model.are_alike(run.start, run.end) and not model.source(run):
            seen["runs with unlike ends"] += 1
            assert f"the run drawn from {run.start} to {run.end} can't step" in message, about
            return

    if misfits := model.misfits(seen):
        assert any(re.search(words, message) for _, _, words in misfits), f"{about}: expected {misfits}"

        # Few random terms fit, so try again with the values that would.
        if mends_left:
            for (i, j), fit, _ in misfits:
                grid[i - 1][j - 1] = fit
            check_size(grid, arguments, ones, report, is_filler, seen, mends_left - 1)
        return

    values, refusals, unknown = model.expected(seen)
    if matrix:
        assert not refusals, f"{about}: expected a refusal, {refusals}"
        wrong = [cell for cell, value in words_of(matrix).items() if values.get(cell, value) != value]
        assert not wrong, f"{about}: wrong values at {wrong}"
        assert all(map(is_whole, sum(matrix, []))), about
        seen["matrices with filler" if is_filler else "matrices"] += 1
        if is_filler:
            message = message.partition("\n")[2]
        assert message.partition(" goes")[0] == model.note(), about
        check_rules(matrix, rules)
    else:
        assert any(words in message for words in refusals + unknown), about
        if "whole" in message:
            seen["cells that aren't whole"] += 1


def check(grid, rng, seen):
    plain = with_ones(grid)
    for growth, wider in [(-1, 0), (0, 0), (1, 0), (2, 0), (4, 0), (0, 1), (2, -2), (1, 2)]:
        arguments = [f"{len(grid) + growth}x{len(grid[0]) + growth + wider}"]
        ones, report, message = expand(plain, *arguments)
        if choices := re.findall(r"--length (\w+)=N", message):
            arguments += [f"-l{name}={rng.randint(2, 3 + max(growth, 0))}" for name in choices]
            ones, report, message = expand(plain, *arguments)
        if ones:
            check_size([row[:] for row in grid], arguments, ones, report, "filler" in message, seen)
        else:
            assert not expand(grid, *arguments)[0], f"{arguments}: it's refused with a 1 for every entry"


def check_many(count, fill, more_kinds):
    seen = Counter()

    # Diagonal dots with values of their own can't be filler, so the last drawings have none.
    for seed in range(count + count // 6):
        rng = random.Random(seed)
        grid = fill(rng.choice([blocks, blocks, random_drawing])(rng), rng, is_uniform=seed >= count)
        try:
            check(grid, rng, seen)
        except AssertionError:
            print(f"seed {seed}:", *(" ".join(word.center(7) for word in row) for row in grid), sep="\n")
            raise
    print(dict(seen))
    kinds = ["runs that stop short", "regions that they fill", "regions that they can't fill"]
    kinds += ["terms that fit", "terms that don't fit", "matrices", "matrices with filler"]
    kinds += ["filler beside runs that stop short", *more_kinds]
    assert all(seen[kind] >= count // 10 for kind in kinds), "a kind of case is too rare for this to show much"


def main():
    count = int(sys.argv[1]) if len(sys.argv) > 1 else 300
    check_many(count, with_values, [])
    check_many(count, with_names, ["runs with unlike ends", "cells that aren't whole"])


if __name__ == "__main__":
    main()
