"""The loop over seeds that each script runs, and its check that the drawings showed enough."""
import random
import sys
from collections import Counter


def seeds_of(batches, count):
    """Yields each seed with the function that draws from it. The first batch gets `count` of them.

    In the usual run, the batches take consecutive seeds. A longer run goes round them again with new ones.
    """
    total = sum(size for size, _ in batches)
    start = 0
    for size, draw in batches:
        for k in range(size * count // batches[0][0]):
            yield k // size * total + start + k % size, draw
        start += size


def check_many(check, batches, kinds, at_least):
    """Calls `check(grid, rng, seen)` on random drawings. It counts the kinds of case that it meets in `seen`.

    A batch is a number of drawings, and a function that makes one from a Random. Each of `kinds` has
    to be met `at_least` times.

    A number on the command line replaces that of the first batch, and the others keep in proportion.
    A longer run has all of the usual drawings, so it needs no more cases, and a shorter one needs fewer.
    """
    usual = batches[0][0]
    count = int(sys.argv[1]) if len(sys.argv) > 1 else usual
    seen = Counter()
    for seed, draw in seeds_of(batches, count):
        rng = random.Random(seed)
        grid = draw(rng)
        try:
            check(grid, rng, seen)
        except AssertionError:
            print(f"seed {seed}:", *(" ".join(word.center(7) for word in row) for row in grid), sep="\n")
            raise

    print(dict(seen))
    needed = at_least * min(count, usual) // usual
    rare = {kind: seen[kind] for kind in kinds if seen[kind] < needed}
    assert not rare, f"these kinds of case are too rare for this to show much, as each needs {needed}: {rare}"
