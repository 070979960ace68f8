"""Makes random grids, and gives their entries random values."""
from .grids import CORNERS, DOTS, SIDES, is_entry, is_slanting, moved, runs_of, words_of

PLAIN = ["0", "0", "1", "1", "2", "n", "n-1", "2n", "n^2", "n^2-1"]

# The entries in each of these are alike. i and j stand for an entry's own row and column.
FAMILIES = [
    ["x", "x", "2x", "-x", "nx-x", "x^n", "x^0", "1-x", "x/2+n"],
    ["a_1", "a_2", "a_n", "a_0", "-a_n", "a_{n-1}", "na_1^n", "a_{i}", "a_{j}^{i}"],
    ["b_{1,1}", "b_{1,n}", "b_{n,n}", "b_{i,j}", "b_{j,i}^{j-1}", "1-b_{i,j}"],
    ["a_1-a_2", "a_n-a_3", "a_1+a_n", "a_{i}-a_{j}+1", "2a_{i}+a_{j+1}"],
    ["λ_1x+b", "λ_nx^n-b", "λ_{i}x^{j}+b/2"],
]


def random_drawing(rng):
    """Returns rows of words. Runs start and end at edges and at other entries where they can."""
    height = rng.randint(3, 7)
    width = height if rng.random() < 0.7 else rng.randint(3, 7)
    slopes = [rng.choice([0, 0, 1, -2]) for _ in range(2)]
    grid = [[""] * width for _ in range(height)]
    entries = []

    def write(i, j):
        if not grid[i][j]:
            grid[i][j] = str(20 + slopes[0] * i + slopes[1] * j) if rng.random() < 0.9 else "n"
            entries.append((i, j))

    for _ in range(rng.randint(1, 14)):
        corner = (rng.choice([0, 0, 0, 1, height - 1]), rng.choice([0, 0, 0, 1, width - 1]))
        i, j = rng.choice(entries) if entries and rng.random() < 0.6 else corner
        (down, right), dots = rng.choice(list(DOTS.items()))
        sign = rng.choice([1, -1])
        line = [(i + k * down * sign, j + k * right * sign) for k in range(rng.choice([3, 4, 9, 9, 9]))]
        line = [(a, b) for a, b in line if 0 <= a < height and 0 <= b < width]
        if len(line) < 3 or any(grid[a][b] for a, b in line[1:-1]):
            continue
        if any(grid[a][b] in DOTS.values() for a, b in (line[0], line[-1])):
            continue
        write(*line[0])
        write(*line[-1])
        for a, b in line[1:-1]:
            grid[a][b] = dots

    share = rng.choice([0, 0.3, 1])
    return [[word or ("O" if rng.random() < share else "") for word in row] for row in grid]


def blocks(rng):
    """Returns rows and columns of entries, which are side by side or have dots between them."""
    lines = ["e.e", "ee.e", "e.ee", "ee.ee", "e.e.e", "e.ee.e"]
    rows, columns = rng.choice(lines), rng.choice(lines)
    grid = [[""] * len(columns) for _ in rows]
    for i, row in enumerate(rows):
        for j, column in enumerate(columns):
            word = {"ee": "1", "e.": "...", ".e": ":"}.get(row + column)
            if word is None:
                grid[i][j] = rng.choice(["\\", "\\", "\\", "/", "/", "", "O"])
            elif word == "1" or i in (0, len(rows) - 1) or j in (0, len(columns) - 1) or rng.random() < 0.7:
                grid[i][j] = word
    return grid


def tangle(rng, at_corners=False):
    """Returns rows of words. Most of the runs slant, so that they can cross. Some start beside an entry, or at its corner."""
    height = rng.randint(5, 10)
    width = height if rng.random() < 0.7 else rng.randint(5, 10)
    words = {(i, j): "O" for i in range(height) for j in range(width)}
    for _ in range(rng.randint(3, 20)):
        entries = [cell for cell, word in words.items() if word == "1"]
        start = tuple(rng.choice([0, side - 1, rng.randrange(side)]) for side in (height, width))
        if entries and at_corners:
            start = moved(rng.choice(entries), rng.choice(CORNERS))
        elif entries and rng.random() < 0.5:
            start = moved(rng.choice(entries), rng.choice(SIDES), rng.choice([0, 0, 1]))
        way, sign = rng.choice([*DOTS, (1, 1), (1, -1)]), rng.choice([1, -1])
        line = [moved(start, way, k * sign) for k in range(rng.choice([3, 4, 5, 7, 10, 10, 10]))]
        line = [cell for cell in line if cell in words]
        if len(line) < 3 or any(words[cell] != "O" for cell in line[1:-1]):
            continue
        if {words[line[0]], words[line[-1]]} <= {"O", "1"}:
            words.update({**dict.fromkeys(line, DOTS[way]), line[0]: "1", line[-1]: "1"})
    return [[words[i, j] for j in range(width)] for i in range(height)]


def framed(rng):
    """Returns a square with dots from corner to corner, which may have entries or large zeros beside them."""
    size = rng.randint(4, 5)
    last = size - 1
    words = {(i, j): rng.choice([""] * 12 + ["1", "O"]) for i in range(size) for j in range(size)}
    for side, near in [(0, 1), (last, last - 1)]:
        written = [0, last, near] if rng.random() < 0.7 else [0, last]
        for k in range(size):
            words[side, k], words[k, side] = ("1", "1") if k in written else ("...", ":")
    words.update({(k, k): "\\" if 0 < k < last else rng.choice(["1", "1", "2"]) for k in range(size)})
    grid = [[words[i, j] for j in range(size)] for i in range(size)]
    if rng.random() < 0.6:
        grid.append(["1"] + ["O"] * last)
    return grid if rng.random() < 0.5 else [[word.replace("\\", "/") for word in reversed(row)] for row in grid]


def with_values(grid, rng, is_uniform=False, pool=PLAIN, tip_pool=PLAIN):
    """Gives most entries one value, except at the ends of slanting runs. If it's uniform, they all get it."""
    if is_uniform:
        pool = tip_pool = [rng.choice(pool)]
    words = words_of(grid)
    runs = runs_of(words)
    ends = {end for run in runs for end in (run.start, run.end)}
    tips = {end for run in runs if is_slanting(run) for end in (run.start, run.end)}
    pools = {False: pool, True: tip_pool}
    usual = {is_tip: rng.choice(pools[is_tip]) for is_tip in pools}
    share = rng.choice([0.5, 0.9, 1])
    for (i, j), word in words.items():
        if is_entry(word):
            word = usual[(i, j) in tips] if rng.random() < share else rng.choice(pools[(i, j) in tips])
            could_stand_alone = (i, j) not in ends and not any(
                is_entry(words.get(moved((i, j), side), "")) for side in SIDES
            )
            grid[i - 1][j - 1] = "3" if word == "0" and could_stand_alone else word
    return grid


def with_names(grid, rng, is_uniform=False):
    """Takes most entries from one family. Some slanting runs' ends come from another."""
    usual, other = rng.sample(FAMILIES + [PLAIN], 2)
    grid = with_values(grid, rng, is_uniform, usual + ["0"] * rng.choice([0, 2]), rng.choice([usual, other]))

    def index(at, lines):
        """Counts from the start as far as the first dots, and otherwise from the end."""
        dots = [k for k, line in enumerate(lines) if not any(map(is_entry, line))]
        return str(at + 1) if not dots or at < dots[0] else f"n-{len(lines) - at - 1}"

    columns = list(zip(*grid))
    return [
        [word.replace("i", index(i, grid)).replace("j", index(j, columns)) for j, word in enumerate(row)]
        for i, row in enumerate(grid)
    ]
