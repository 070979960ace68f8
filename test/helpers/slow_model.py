"""A slow model of what runs and regions mean, which follows the words of README.md, a cell at a time.

It doesn't know how a drawing stretches, so it takes the places of the entries from the same drawing
with a 1 for every entry. It has no algebra, and finds out what's true in letters by putting in huge
numbers.
"""
import random
import re
from fractions import Fraction
from functools import cache
from itertools import combinations

from .entries import Name, added_up, evaluate, numbers_of, terms_of, value_of, written
from .grids import DOTS, SIDES, is_entry, is_slanting, moved, runs_of, with_ones, words_of
from .program import expand, own_lengths


@cache
def read(word, n, huge_n):
    """Returns an entry's named terms, which are added up in letters, and then its plain part."""
    terms, general = terms_of(word, {"n": n}), terms_of(word, {"n": huge_n})
    result = []
    for _, names in added_up(general):
        same = [term for term, other in zip(terms, general) if other[1] == names]
        result.append((Fraction(sum(amount for amount, _ in same)), same[0][1] if names else ()))
    return result


def form(terms):
    """Entries are alike if they have the same form."""
    return [[(name.letter, len(name.subscripts)) for name in names] for _, names in terms]


def stepped(terms, steps, times):
    """Adds a multiple of its step to each number."""
    numbers = iter([number + times * step for number, step in zip(numbers_of(terms), steps)])
    return [
        (next(numbers), tuple(Name(n.letter, tuple(next(numbers) for _ in n.subscripts), next(numbers)) for n in names))
        for _, names in terms
    ]


def is_whole(value):
    return not re.search(r"\{[^}]*/", str(value))


class Model:
    """A drawing at one size. `ones` and `report` are the output for it with a 1 for every entry."""

    def __init__(self, grid, ones, report):
        self.words = words_of(grid)
        self.runs = runs_of(self.words)
        self.tips = {end for run in self.runs if is_slanting(run) for end in (run.start, run.end)}
        self.ones = words_of(ones)
        self.width = len(ones[0])
        self.size = {name: Fraction(value) for name, value in re.findall(r"(\w) = (\d+)", report.splitlines()[0])}
        rng = random.Random(0)
        self.huge = [{name: Fraction(rng.randrange(10**30)) for name in self.size} for _ in range(2)]

        self.places = {}
        ranges = re.findall(r"a\((.*?), (.*?)\) = 1 +for (.*) <= [ij] <= (.*)", report)
        for run, (row, column, first, last) in zip(self.runs, ranges):
            self.places[run.start], self.places[run.end] = (row, column, first), (row, column, last)
        others = [cell for cell, word in self.words.items() if is_entry(word) and cell not in self.places]
        for cell, (row, column) in zip(others, re.findall(r"a\((.*?), (.*?)\) = [01]$", report, re.M)):
            self.places[cell] = (row, column, "0")

    def place(self, entry, letters):
        row, column, index = self.places[entry]
        index = evaluate(index, letters)
        return tuple(evaluate(part, {**letters, "i": index, "j": index}) for part in (row, column))

    def terms(self, entry, letters):
        return read(self.words[entry], *(at.get("n", Fraction(self.width)) for at in (letters, self.huge[0])))

    def value(self, entry, letters):
        return value_of(self.terms(entry, letters))

    def are_alike(self, a, b):
        return form(self.terms(a, self.size)) == form(self.terms(b, self.size))

    def step_count(self, run, letters):
        axis = 0 if run.way[0] else 1
        return self.place(run.end, letters)[axis] - self.place(run.start, letters)[axis]

    def step(self, run, letters):
        """Returns the step of each number."""
        first, last = (numbers_of(self.terms(end, letters)) for end in (run.start, run.end))
        return [(b - a) / self.step_count(run, letters) for a, b in zip(first, last)]

    def source(self, run):
        """Returns the end that gives a run its value if it stops short, and otherwise None."""
        huge = self.huge[0]
        others = [end for end in (run.start, run.end) if end not in self.tips]
        if is_slanting(run) or len(others) != 1:
            return None
        value = self.value(others[0], huge)
        is_constant = any(value == self.value(r.start, huge) == self.value(r.end, huge) for r in self.runs)
        is_uneven = not self.are_alike(run.start, run.end) or any(s.denominator > 10**9 for s in self.step(run, huge))
        if (value == 0 or is_constant) and is_uneven:
            return others[0]
        return None

    def cells(self, run):
        """Returns the value of each cell of a run, with both of its ends."""
        start, first, step = self.place(run.start, self.size), self.terms(run.start, self.size), self.step(run, self.size)
        step_count = int(self.step_count(run, self.size))
        if source := self.source(run):
            values = [self.value(end, self.size) for end in [run.start, *[source] * (step_count - 1), run.end]]
        else:
            values = [value_of(stepped(first, step, k)) for k in range(step_count + 1)]
        return {moved(start, run.way, k): value for k, value in enumerate(values)}

    def misfits(self, seen):
        """Returns each written term that doesn't carry on its run, with what would, and a message's pattern."""
        found = []
        for run in self.runs:
            if self.source(run) or self.step(run, self.huge[0]) == self.step(run, self.huge[1]):
                continue
            step = self.step(run, self.size)
            for end, sign in [(run.start, -1), (run.end, 1)]:
                entry = moved(end, run.way, sign)
                if entry not in self.places or any(r.way == run.way and entry in (r.start, r.end) for r in self.runs):
                    continue
                if self.place(entry, self.size) != moved(self.place(end, self.size), run.way, sign):
                    continue
                if not self.are_alike(entry, end):
                    continue
                fit, value = stepped(self.terms(end, self.size), step, sign), self.terms(entry, self.size)
                seen["terms that fit" if value == fit else "terms that don't fit"] += 1
                if value != fit:
                    message = (
                        re.escape(f"the entry drawn at {entry} doesn't carry on the run drawn from {run.start} to {run.end}: ")
                        + f"at this size the run's step is {step[0] if len(step) == 1 else '.*'}, "
                        + re.escape(f"so the entry would have to be {written(fit)}, and not {written(value)}")
                    )
                    found.append((entry, written(fit), message))
        return found

    def regions(self, left, cells):
        """Cells are joined by their sides, or by their corners in a band between runs that lie side by side."""
        on = {way: {cell for run in self.runs if run.way == way for cell in cells[run]} for way in DOTS}
        bands = set()
        for a, b in combinations(filter(is_slanting, self.runs), 2):
            pairs = [(cell, moved(cell, (1, -a.way[1]), sign)) for cell in cells[a] for sign in (1, -1)]
            facing = [frozenset(pair) for pair in pairs if pair[1] in cells[b]]
            if a.way == b.way and len(facing) > 1:
                bands.update(facing)

        left = set(left)
        while left:
            region, pending = set(), [min(left)]
            while pending:
                i, j = cell = pending.pop()
                if cell in left:
                    left.remove(cell)
                    region.add(cell)
                    pending += [moved(cell, side) for side in SIDES]
                    for down, right in [(1, 1), (1, -1), (-1, 1), (-1, -1)]:
                        walls = {(i + down, j), (i, j + right)}
                        if walls in bands and not walls <= on[1, -down * right]:
                            pending.append((i + down, j + right))
            yield region

    def borders(self, region, run, cells):
        """Whether a region is beside a straight run's dots, or beside an end and drawn along it."""
        for side in [run.way[::-1], moved((0, 0), run.way[::-1], -1)]:
            if any(moved(cell, side) in region for cell in list(cells)[1:-1]):
                return True
            for end, inward in [(run.start, 1), (run.end, -1)]:
                drawn = [self.words.get(moved(cell, side)) for cell in (end, moved(end, run.way, inward))]
                if moved(self.place(end, self.size), side) in region and set(drawn) <= {"", "O"}:
                    return True
        return False

    def expected(self, seen):
        """Returns the values that are known, and the words of a refusal if one is due.

        Regions that follow an alike border are left out, and the refusals that they may get are returned.
        """
        entries = {entry: self.place(entry, self.size) for entry in self.places}
        cells = {run: self.cells(run) for run in self.runs}
        short = [run for run in self.runs if self.source(run)]
        seen["runs that stop short"] += len(short)
        values = {cell: self.value(entry, self.size) for entry, cell in entries.items()}
        refusals = []
        for run in self.runs:
            if any(values.setdefault(cell, value) != value for cell, value in cells[run].items()):
                refusals.append("disagrees with itself")
            values = {**cells[run], **values}
        for (i, j), value in values.items():
            if not is_whole(value):
                refusals.append(f"the cell ({i}, {j}) in the matrix would be {value}, but subscripts and powers have to be whole")

        unknown = []
        for region in self.regions(set(self.ones) - set(values), cells):
            around = {moved(cell, side) for cell in region for side in SIDES}
            undetermined = f"the region that starts at {min(region)} in the matrix has no determined value"
            fills = {
                self.value(self.source(run), self.size)
                for run in short
                if self.borders(region, run, cells[run])
                or any(moved(entries[self.source(run)], run.way[::-1], sign) in region for sign in (1, -1))
            }
            if self.ones[min(region)] == 0:
                fills = {0}
            elif not fills:
                border = [entry for entry in entries if entries[entry] in around]
                border += [run.start for run in self.runs if around & set(list(cells[run])[1:-1])]
                if all(self.are_alike(border[0], entry) for entry in border):
                    unknown += [undetermined, *(f"the cell {cell} in the matrix would be" for cell in region)]
                else:
                    seen["regions with unlike borders"] += 1
                    refusals.append(undetermined)
                continue
            else:
                fills |= {self.value(e, self.size) for e in entries if entries[e] in around and e not in self.tips}
                for run in self.runs:
                    if not is_slanting(run) and run not in short and self.borders(region, run, cells[run]):
                        fills |= set(cells[run].values())
                seen["regions that they fill" if len(fills) == 1 else "regions that they can't fill"] += 1

            if len(fills) == 1:
                values.update(dict.fromkeys(region, min(fills)))
            else:
                refusals.append(undetermined)
        return values, refusals, unknown

    def note(self):
        for run in self.runs:
            ends = numbers_of(self.terms(run.start, self.size) + self.terms(run.end, self.size))
            if not self.source(run) and all(end.denominator == 1 for end in ends):
                if any(step.denominator != 1 for step in self.step(run, self.size)):
                    return f"dots: note: the run drawn from {run.start} to {run.end}"
        return ""


def regions_of(model, places, height, width):
    """Returns each region's cells and border, in reading order."""
    cells = {}
    for run in model.runs:
        cells[run] = [places[run.start]]
        while cells[run][-1] != places[run.end]:
            cells[run].append(moved(cells[run][-1], run.way))
    left = {(i + 1, j + 1) for i in range(height) for j in range(width)}
    left = left.difference(places.values(), *cells.values())

    found = []
    for region in model.regions(left, cells):
        border = {(entry, side) for entry in places for side in SIDES if moved(places[entry], side) in region}
        for run in model.runs:
            beside = {side for cell in cells[run][1:-1] for side in SIDES if moved(cell, side) in region}
            border |= {(run, run.way[0] * right - run.way[1] * down) for down, right in beside}
        found.append((region, frozenset(border)))
    return found


def objection_to_filler(grid):
    """Returns why the diagonal dots can't be filler, if a run stops short while they're runs."""
    plain = with_ones(grid, "O")
    ones, report, _ = expand(plain, f"{len(grid)}x{len(grid[0])}", *own_lengths(plain))
    model = Model(grid, ones, report)
    for run in filter(model.source, model.runs):
        return f"the run drawn from {run.start} to {run.end} stops short, and it wouldn't without them\n"
