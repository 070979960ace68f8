# dots

Mathematicians write a large matrix by giving a few entries and joining them with dots. This command
reads such a drawing, and prints the full matrix at the size that you ask for, with a rule for each part
of it. If the drawing doesn't settle every cell at that size, it refuses, and says why.

## Running it
Build it with `stet build -o tmp/dots`. Then give it a size, and a drawing in a file or on standard
input:

    $ cat examples/triangle.txt
    1  ...  n
        \   :
    O       1
    $ tmp/dots 5 examples/triangle.txt
    1  2  3  4  5
    0  1  2  3  4
    0  0  1  2  3
    0  0  0  1  2
    0  0  0  0  1

    Size: n by n, where n = 5

    Lengths of the runs:
      A = B = C = n = 5

    Runs:
      A  a(1, j) = j          for 1 <= j <= n
      B  a(i, i) = 1          for 1 <= i <= n
      C  a(i, n) = n - i + 1  for 1 <= i <= n

    Regions, in the cells that are left:
      a(i, j) = 0          for j < i                (large zero)
      a(i, j) = j - i + 1  for i > 1, j < n, j > i  (from its border)

A **run** is a line of dots, with the entries at its two ends. A **region** is an area that the runs and
entries leave, and the `O` is a **large zero**, which fills its region. `a(i, j)` is the value in row i
and column j, counted from 1. There are more drawings in examples/.

### Giving a size
m is the number of rows, and n is the number of columns. But if the drawing lets only its rows vary,
n is the number of rows too.

A size is either rows and columns, such as `2x4`, or one number. That number is the value of n, and of m
too if the rows vary on their own. If the size doesn't settle the length of every run, the command says
which lengths to give with `--length`. The option `-m` prints just the matrix.

    $ tmp/dots -m 2x4 examples/counting.txt
    1  2  3  4
    5  6  7  8
    $ tmp/dots -m 5 --length p=2 --length q=2 examples/blocks.txt
    1  1  0  0  0
    1  1  0  0  0
    0  0  2  2  2
    0  0  2  2  2
    0  0  2  2  2

### When there's no matrix
The command refuses a size that's too small, a run with unlike ends, a term that doesn't carry on its
run, a band with no dots, runs that disagree where they meet, a region with no determined value, and a
subscript or a power that isn't whole. It then explains why, and exits with 1. It exits with 2 for a
wrong command line or a file that can't be read, and with 3 if the output can't be written.

## Writing a drawing
Line the cells up in columns, or put `&` between them. Without `&`, the columns are
[guessed](#limits-of-reading-a-drawing) from where the words fall on the screen.

| Write | For |
|-|-|
| `3`, `-1/2`, `0.25`, `2n-1`, `mn`, `n^2` | an entry |
| `λ`, `-c_0`, `3a/2`, `a_{n,n-1}`, `x_2^{n-1}`, `k_1+k_2` | an entry with [names](#names) |
| `...` or `⋯`, and `:` or `⋮` | horizontal and vertical dots |
| `\` or `⋱`, and `/` or `⋰` | diagonal dots |
| `O`, or a `0` that stands alone | a large zero |

Dots may take several cells, and need a written entry at each end. The run steps evenly from the one to
the other, in exact fractions. So `1 ... 1` is constant and `1 ... n` counts, but `1 ... 0` steps down
through fractions, with a note on standard error.

A large zero fills its region, whatever the border holds. A blank is never taken for zero, so a region
with no large zero has to be closed in by a border that steps evenly, and then it steps evenly too.
Where one slanting run stops and a parallel one starts at its corner, the border is closed. A band
between runs that lie side by side is one region.

**To get a constant for certain, write the same entry at both ends of the run,** as in `n-1 0 ... 0`.
For a region, put an `O` in it, or close it in with constant runs, as these slanting sevens do:

    3   7  ...  7
    7   \   \   :
    :   \   \   7
    7  ...  7   3

The next four rules make allowance for the way that books draw matrices.

### Runs that stop short
    1  0  ...  0
    0  1  ...  0
    :  :   \   :
    0  0  ...  1

This is the identity. A horizontal or vertical run stops short when all three of these hold:
- Exactly one of its ends is also an end of a slanting run, of either slant.
- Its other end is 0, or equals both ends of some run.
- Its step, written in letters, would have a letter in its denominator, like -1/(n - 1). The size that
  you ask for plays no part.

Such a run has the value of that other end in every cell but the one where the slanting run ends.
That entry keeps its value, and the run's printed rule leaves it out. Its length still counts both
ends.

A closed region that such a run borders, and that has no large zero, takes the run's value. The rest of
its border has to have that value too, leaving aside slanting runs and their ends, or else the region has
no determined value.

### Terms beside a run
If a run doesn't stop short, and its step isn't the same number at every size, an entry that's drawn
right before or after it, in its line, has to carry on that step at the size that you ask for. If it
doesn't, the drawing is refused, and the message gives the step and the value that would fit. An entry
is exempt if it ends another run in that line, or is no longer next to the run in the matrix.

So `1 2 ... 9` is accepted at size 9 alone, and `1 4 9 ... n^2` is refused. `n 2n ... n^2` carries on
at every size. `n 1 ... n-1` and `1 0 ... 0` aren't checked, since their steps never change.

### Bands with no dots
     2  -1   O
    -1   \  -1
     O  -1   2

Dots carry on just their own diagonal, so at size 6 the large zeros would take the rest of the `-1`s.
A drawing is refused when all three of these hold:
- Each end of a slanting run has an entry directly above, below, left or right of it, and those two
  entries are on one parallel diagonal.
- Neither of the two is 0 or ends any run.
- At the size that you ask for, a large zero would fill a cell of that diagonal between them.

The message names the first such pair in reading order. Draw dots along that diagonal, as
examples/tridiagonal.txt does.

### Diagonal dots that only fill space
    a_{11}  a_{12}  ...  a_{1n}
    a_{21}  a_{22}  ...  a_{2n}
      :       :      \     :
    a_{m1}  a_{m2}  ...  a_{mn}

As a run, these diagonal dots make the matrix square. If you give the size as rows and columns, such
as 3x4, and the diagonal dots don't allow that shape, they're taken as filler. All of them, of either
slant, are read as blank cells, and the rules and the lengths to choose are those of what's left. A
note on standard error says so, ahead of any other. If there's still no matrix, the refusal says that
the size doesn't suit the drawing, and then why filler didn't help.

- A size that's one number, or a shape that the dots allow, keeps them as runs, even if it's then
  refused.
- Filler needs an entry at each end, and a `0` there stays an entry.
- If any run [stops short](#runs-that-stop-short) with the dots as runs, they can't be filler.
- A large zero never takes the place of filler, even from both sides. So examples/triangle.txt and
  examples/identity.txt are refused at 3x4.
- The rule of each region that does take its place has to give the entries at both ends of the dots
  too, or else the drawing is refused. A region with no large zero that shrinks to nothing isn't checked.

## Names
An entry can have names as well as numbers, and their subscripts and powers step too:

    $ cat examples/vandermonde.txt
    1  x_1  ...  x_1^{n-1}
    :   :            :
    1  x_m  ...  x_m^{n-1}
    $ tmp/dots -m 3x4 examples/vandermonde.txt
    1  x_1  x_1^2  x_1^3
    1  x_2  x_2^2  x_2^3
    1  x_3  x_3^2  x_3^3

A name is one Latin or Greek letter, other than m, n, i, j and O. It may have one or two subscripts,
and then a power. Those are written like entries without names, in braces if they're longer than one
character. Names follow a term's coefficient, and come before any divisor, as in `nx_1y_1/2`. A number
such as `1e-5` is refused.

A subscript of two characters, each a digit, m or n, is two subscripts, as in `a_{1n}`. It's one if
that name has a plainly single subscript elsewhere in the drawing, as in `a_2 ... a_{2n}`.

Terms that differ only in their coefficients are added up, both when they're read and when they're
printed, and any that comes to 0 is dropped. So `nw-w` is one term.

### Expanding them
Entries are **alike** if their named terms have the same names, with as many subscripts, in the same
order. An entry's **numbers** are its coefficients, subscripts, powers (1 if unwritten) and plain part
(0 if unwritten).

- Between alike ends, each number steps evenly on its own. So `x ... nx^n` begins `x 2x^2 3x^3`.
- A run with unlike ends is refused, unless it stops short. The third condition for that holds if the
  ends are unlike, or if it holds for any of their numbers.
- An entry beside a run is checked only if it's like the run's ends, and some number's step changes
  with the size. All of its numbers then have to carry on.
- A region that follows its border needs that border to be all alike, and each number to fit. Large
  zeros and runs that stop short fill regions as they do without names.
- Values agree when they print the same.
- If any cell would have a subscript or a power that isn't whole, the drawing is refused. Zero and
  negative ones are fine.

### Printing them
Cells hold no spaces, and their terms keep their order. The plain part comes last, or first if that
avoids a leading minus, as in `1-λ`. Coefficients and powers of 1 aren't printed, but `x^0` is, and two
subscripts always get a comma. Rules use the same notation, as in `a(i, j) = x_i^{j-1}`. Lengths to
choose skip any letter that the drawing uses as a name, so with p and q in it the first is r.

## Limits
Many of these can give a matrix that you didn't mean, with no warning.

### Limits of reading a drawing
Without `&`, a large zero needn't be right in a column. One that's between two, or at most a space
beyond the first or last, usually moves to a blank beside it. One that doesn't move is a block of zeros,
with a column of its own, and NOTES.md says just when that happens. **`&` settles the columns for
certain.** These limits hold with `&` as well:
- A `0` that touches an entry is an entry, so `O` is the sure way to write a large zero.
- A loose entry, which no run, edge or touching entry places, follows the first of its neighbors in
  reading order. So a mirrored drawing can give another matrix.
- Entries that touch at a corner stay together, and corners that pull against each other can get a
  drawing refused.
- Some slips are read as something else. With an `&` missing, `2 -1 & 0 & ... & 0` begins with the one
  entry `1`. The row `x_1 ... x_m` is all `x_1`s, since m is 1. Rows that end in a CR alone are joined.
- If only the rows can vary, n counts them even when you give both sides. So a drawing whose rows are
  `1 n`, `: :` and `m mn` begins `1 4` at size 4x2.

### Limits of dots
- A sequence that doesn't step evenly, such as the squares, can't be drawn with dots, and nor can a
  block that repeats, such as a 2 by 2 block down the diagonal.
- Only the nearest term on each side of a run is checked, and not even that if the step is fixed. So at
  size 6, `1 2 4 ... n+1` is `1 2 4 5 6 7`, and `x -x^2 x^3 ... x^n` has just the one minus.
- `n-1 ... 0` counts down even from a diagonal, since its step is -1, and `1 ... n` counts up. So a
  diagonal matrix from `n-1` down to `0`, drawn as the identity is above, isn't zero off its diagonal.
- A band with no dots isn't noticed if it's written at only one end, or doesn't touch a slanting run's
  ends.
- Written entries can cut a large zero off from its band. If the terms at a band's ends close its `O`s
  in, each fills just its own cell, and the rest of the band follows its border.
- Filler lets a drawing that's written as n by n skip rows. If its corners are `a_{11}`, `a_{1n}`,
  `a_{n1}` and `a_{nn}`, size 3x5 gives the rows of a that are numbered 1, 3 and 5.

### Limits of names
- A run across a whole row has n cells, so write `a_0 ... a_{n-1}`, and not `a_0 ... a_n`.
- `1` isn't like `x`, so begin a run of powers with `x^0`.
- Some subscripts are misread. `a_{10} ... a_{14}` goes from `a_{1,0}` to `a_{1,4}`, so a printed
  `a_{12}` may not read back as itself. `a_{1n-1}` is read as `a_{n-1}`, which makes `a_{11}` a single
  subscript too, so write `a_{1,n-1}`.
- A cell can look like another number. `e-1 ... ne-1` prints `2e-1`, which other programs read as 0.2,
  and which this one refuses to read back.

### Limits of size
A side or a length is at most 1,000,000. Beyond that, the exit code is 2 for a number on the command
line, and 1 for a side or a length that's worked out.

A million cells take from 0.2 to 2 seconds. Each column takes about 240 bytes of memory. Each row takes
about 50, and 40 more for each run or region that crosses it, so a million rows with fifty runs down them
would need about 2 GB. Each name in a cell adds about a second to a million cells, and about 350 bytes to
a column, so a million columns with five or six names in each would need about 2 GB too.

## What's proved
The proofs start from the entries and runs that were read from the drawing, and end at the exact
values in each row, just before they're written as text. If diagonal dots are taken as filler, the
proofs are about the drawing with those dots rubbed out. Whenever there's a matrix:

- **Cells.** Each row has exactly one value for each column. Every row is accepted before the first
  is printed.
- **Size.** If you give rows and columns, there are just that many of each. No side and no run is
  longer than 1,000,000 cells.
- **Filler.** If the drawing gives a matrix with its diagonal dots as runs, that's the one you get.
  The dots are only rubbed out if you give rows and columns, and nothing else is rubbed out with them.
  A region that's found to take their place isn't a large zero's, and its rule gives the entries at both
  of their ends. Finding those regions, which shapes make dots filler, and the note are only tested.
- **Entries.** Each written entry has a cell of its own inside the matrix, and that cell has the
  entry's value. Choosing the cell, and working the value out from m and n, are only tested.
- **Runs.** Each run steps evenly through all of its cells, from the entry at one end to the entry at
  the other. If it stops short, it has its one value in every cell but the slanting run's end. So runs
  that meet agree, and no run gives a value to a cell that isn't its own.
- **Names.** A run that doesn't stop short has alike ends, and every term in its cells has names that
  both ends have. Every subscript and power in the matrix is whole.
- **Stopping short.** A run stops short just when [the three conditions](#runs-that-stop-short) hold.
  If a run stops short as it's typed, it does so at every size that gives a matrix, so there's no filler.
- **Terms.** A term beside a run carries on its step, with just [the exceptions
  above](#terms-beside-a-run). When one is refused, the value that's offered in its place does fit.
- **Regions.** A region that isn't filled by a large zero doesn't reach the edge, and its rule fits
  every entry on its border and both ends of every run there. Beside a run that stops short, it has
  that run's value instead, and so does the rest of its border, apart from slanting runs and their
  ends. Finding each region's cells and border is only tested, and so is that no other rule would fit.
- **Large zeros.** A region that a large zero fills is all zeros. It shares some border with the region
  that the zero is drawn in, unless neither has a border, and the two aren't wholly on opposite sides
  of a run that borders both.

**It isn't proved that a large zero fills its own region, and no other.** That's only tested.

With names, what the list says of values is proved of each coefficient, subscript and power before a
cell's terms are added up. Adding them up is proved to keep the plain part and make no new names, but
each term's total is only tested.

The proofs rest on four things that are checked on every call, so that a slip would stop the program
and not print a wrong value: that a run's dots lead to its end, that its rule fits both of its ends,
that no cell is left uncovered, and that reducing a fraction leaves no remainder.

## What's only tested
Besides the parts that are named above, the proofs leave these things to the tests:
- They don't show that a good drawing is accepted, up to a side of 1,000,000. A program that refused
  every drawing would meet most of the claims.
- They don't cover reading the drawing, working out lengths and positions, or refusing a size that's too
  small or a band with no dots.
- The rules for stopping short and for terms rely on algebra in letters, which isn't proved. It decides
  whether two entries are equal, whether a step has a letter in its denominator, and whether it's the
  same at every size.
- They don't show that fractions are in lowest terms, that the printing is right, that values are equal
  just when they print the same, or that the printed rules give the printed matrix.

The tests compare whole matrices with plain models. On random drawings, with names and without, they
compare the rules for runs, terms and bands with slow models, and check the printed rules against the
matrix. They check that each large zero fills just its own region, at sizes where the regions keep
their borders. Where regions split, merge or vanish, there are only examples, in src/sketch.tests.
Generated drawings also check that a large zero that moves is read as if it were typed where it went,
that a 0 that stands alone is read as an `O`, that every other 0 keeps its place, and that filler gives
what rubbing the dots out by hand would, or is refused just when its rules say.

To check a change, run `stet prove --thorough`, and then `stet test --thorough --scripts`. The tests of the
whole command are in src/main.tests and src/command/. The scripts in test/ try the built program, and
share what's in test/helpers/. To try more random drawings, give one of the Python scripts a count, as
in `PROGRAM=tmp/dots test/model.py 1500`.
