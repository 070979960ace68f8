"""Cells, words and runs. A grid is a drawing as rows of words, and a cell is (row, column), from 1."""
from collections import namedtuple

DOTS = {(0, 1): "...", (1, 0): ":", (1, 1): "\\", (1, -1): "/"}
SIDES = [(0, 1), (1, 0), (0, -1), (-1, 0)]
CORNERS = [(1, 1), (1, -1), (-1, 1), (-1, -1)]
Run = namedtuple("Run", "start end way")


def moved(cell, way, times=1):
    return cell[0] + times * way[0], cell[1] + times * way[1]


def words_of(grid):
    return {(i + 1, j + 1): word for i, row in enumerate(grid) for j, word in enumerate(row)}


def is_entry(word):
    return word not in ("", "O", *DOTS.values())


def is_slanting(run):
    return 0 not in run.way


def runs_of(words):
    runs = []
    for start in filter(lambda cell: is_entry(words[cell]), words):
        for way, dots in DOTS.items():
            end = moved(start, way)
            while words.get(end) == dots:
                end = moved(end, way)
            if end != moved(start, way):
                runs.append(Run(start, end, way))
    return runs


def rubbed_out(grid):
    return [["" if word in ("\\", "/") else word for word in row] for row in grid]


def with_ones(grid, blank=""):
    return [["1" if is_entry(word) else word or blank for word in row] for row in grid]


def transposed(rows):
    return [[{"...": ":", ":": "..."}.get(word, word) for word in column] for column in zip(*rows)]


def part_holding(start, left):
    part, pending = set(), [start]
    while pending:
        i, j = pending.pop()
        if (i, j) in left and (i, j) not in part:
            part.add((i, j))
            pending += [(i + 1, j), (i - 1, j), (i, j + 1), (i, j - 1)]
    return part
