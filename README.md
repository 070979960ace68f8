# dots

Expands a matrix that's drawn with dots to any size, and prints a rule for each part of it.

Build it with `stet build -o tmp/dots`. Then give it a size, and a drawing in a file or on standard
input:

    $ cat examples/triangle.txt
    1  ...  n
        \   :
    O       1
    $ tmp/dots 5 examples/triangle.txt
    1  2  3  4  5
    0  1  2  3  4
    0  0  1  2  3
    0  0  0  1  2
    0  0  0  0  1

    Size: n by n, where n = 5

    Lengths of the runs:
      A = B = C = n = 5

    Runs:
      A  a(1, j) = j          for 1 <= j <= n
      B  a(i, i) = 1          for 1 <= i <= n
      C  a(i, n) = n - i + 1  for 1 <= i <= n

    Regions, in the cells that are left:
      a(i, j) = 0          for j < i                (large zero)
      a(i, j) = j - i + 1  for i > 1, j < n, j > i  (from its border)

`a(i, j)` is the value in row i and column j, counted from 1. `-m` prints just the matrix. There are
more drawings in examples/.

## Drawing
Line the cells up in columns, or put `&` between them.

| Write | For |
|-|-|
| `3`, `-1/2`, `0.25`, `2n-1`, `mn`, `n^2` | an entry. m is the number of rows, and n of columns |
| `...` or `⋯`, and `:` or `⋮` | horizontal and vertical dots |
| `\` or `⋱`, and `/` or `⋰` | diagonal dots |
| `O`, or a `0` that stands alone | a large zero, which fills its region |

Dots join two entries, and the run steps evenly from one to the other, in exact fractions. So
`1 ... 1` is constant and `1 ... n` counts, but `1 ... 0` steps down through fractions. A region with
no large zero has to be closed in by a border that steps evenly, and then it does too.

## Sizes
A size is the value of n, or rows and columns. If that doesn't settle the length of every run, the
command says which to give:

    $ tmp/dots -m 2x4 examples/counting.txt
    1  2  3  4
    5  6  7  8
    $ tmp/dots -m 5 --length p=2 --length q=2 examples/blocks.txt
    1  1  0  0  0
    1  1  0  0  0
    0  0  2  2  2
    0  0  2  2  2
    0  0  2  2  2

A size that's too small, runs that disagree where they meet, and a region with no determined value
are refused with an explanation, and the exit code is 1. It's 2 for a wrong command line or a file
that can't be read. A million cells take from 0.2 to 2 seconds, and each row and each column takes
about 200 bytes of memory.

## What's proved
- Once a size is accepted, each written entry has a cell of its own inside the matrix, and that cell
  gets the entry's value.
- Each row has exactly one value for each column, and every entry, run and region that covers a cell
  gives it that value. A row is refused only if two of them do disagree. That no cell is left
  uncovered is checked on every run of the command.

The rest is only tested: reading the drawing, working out lengths and positions, finding the cells
and the rule of each run and region, the arithmetic, and the printing. The tests compare whole
matrices with plain models, and check on random drawings that the printed rules give the printed
matrix.
