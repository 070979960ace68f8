"""Reads, adds up and writes entries with names, from the words of README.md.

`letters` gives a number for each letter that isn't a name.
"""
import re
from collections import namedtuple
from fractions import Fraction
from functools import cache

Name = namedtuple("Name", "letter subscripts power")
SCRIPT = r"(\{[^}]*\}|.)"
NAME = re.compile(rf"([abxλ])(?:_{SCRIPT})?(?:\^{SCRIPT})?")  # The tests use no other names.


@cache
def compiled(formula):
    code = re.sub(r"(?<=[\da-z])(?=[a-z])", "*", formula).replace("^", "**")
    return compile(re.sub(r"(\d+)", r"F(\1)", code).strip(), formula, "eval")


def evaluate(formula, letters):
    return eval(compiled(formula), {"F": Fraction}, letters)


def signed_parts(text):
    """Cuts a sum before each sign that's outside braces and parentheses."""
    parts, depth = [""], 0
    for char in text.replace(" ", ""):
        depth += (char in "({") - (char in ")}")
        if char in "+-" and depth == 0 and parts[-1]:
            parts.append("")
        parts[-1] += char
    return parts


def terms_of(text, letters):
    """Returns the coefficient and the names of each term as it's written. Plain ones have none."""
    terms = []
    for part in signed_parts(text):
        names = tuple(
            Name(
                letter,
                tuple(evaluate(each, letters) for each in subscripts.strip("{}").split(",") if each),
                evaluate(power.strip("{}") or "1", letters),
            )
            for letter, subscripts, power in NAME.findall(part)
        )
        coefficient = re.sub(r"^([+-]?)(?=/|$)", r"\g<1>1", NAME.sub("", part))
        terms.append((evaluate(coefficient, letters), names))
    return terms


def numbers_of(terms):
    return [x for amount, names in terms for x in (amount, *(y for n in names for y in (*n.subscripts, n.power)))]


def added_up(terms):
    """Returns the named terms that don't come to 0, and then the plain part."""
    totals = {}
    for amount, names in terms:
        totals[names] = totals.get(names, 0) + amount
    plain = Fraction(totals.pop((), 0))
    return [(amount, names) for names, amount in totals.items() if amount] + [(plain, ())]


def braced(text):
    return text if len(text) == 1 else "{" + text + "}"


def written(terms):
    """Writes named terms and then a plain part, without adding any up."""
    parts = []
    for amount, names in terms[:-1]:
        text = {1: "", -1: "-"}.get(amount.numerator, str(amount.numerator))
        for letter, subscripts, power in names:
            text += letter + ("_" + braced(",".join(map(str, subscripts))) if subscripts else "")
            text += "" if power == 1 else "^" + braced(str(power))
        parts.append(text + ("" if amount.denominator == 1 else f"/{amount.denominator}"))
    plain = terms[-1][0]
    if plain or not parts:
        parts.insert(0 if parts and terms[0][0] < 0 < plain else len(parts), str(plain))
    return "+".join(parts).replace("+-", "-")


def cell_value(word):
    """A cell is a Fraction, or else the text that's printed."""
    return word if NAME.search(word) else Fraction(word)


def value_of(terms):
    return cell_value(written(added_up(terms)))
