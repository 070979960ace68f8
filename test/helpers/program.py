"""Runs the built program, $PROGRAM."""
import os
import re
import subprocess

from .entries import cell_value


def expand(grid, *arguments):
    """Returns the matrix, which is empty if it's refused, the rules, and what's on standard error."""
    text = "".join(" & ".join(row) + "\n" for row in grid)
    run = subprocess.run([os.environ["PROGRAM"], *arguments], input=text, capture_output=True, text=True)
    assert run.returncode in (0, 1), run.stderr
    assert run.returncode == 0 or (run.stdout == "" and run.stderr.startswith("dots: "))
    matrix, _, report = run.stdout.partition("\n\n")
    return [[cell_value(word) for word in line.split()] for line in matrix.splitlines()], report, run.stderr


def lengths_asked_for(message):
    """Returns the name of each length that a refusal asks for, with that run's length as it's drawn."""
    choices = re.findall(r"--length (\w+)=N for the run drawn from \((\d+), (\d+)\) to \((\d+), (\d+)\)", message)
    return {name: 1 + max(int(c) - int(a), int(d) - int(b)) for name, a, b, c, d in choices}


def own_lengths(grid, growth=0):
    """Returns the options that give each length to choose as it's drawn, plus the growth."""
    return [f"-l{name}={length + growth}" for name, length in lengths_asked_for(expand(grid, "1")[2]).items()]
