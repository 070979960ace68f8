# Reviews
Bugs 1 and 2 below have since been fixed, and the drawings in items 1, 2 and 8 are now refused.

## 2027-01-09, of commit 24a9ab1
One bug was found. The program wasn't changed.

### What was tried
- About 40 drawings as books have them, square and not: triangular, Hessenberg, Toeplitz, companion,
  Jordan, Vandermonde, augmented and others.
- Sixteen shapes of ones among large zeros, mirrored and transposed, at each size from 2x2 to 8x8 and
  with many lengths, looking for zeros in the wrong place.
- 30,000 random drawings, with names, zeros and ragged spacing. None panicked, and the printed rules
  gave the printed matrix in all 29,530 answers.
- Odd entries, tabs, CR LF, a byte-order mark, a file cut short, a link, a pipe, a folder, a full disk,
  the same drawing twice, and the output piped back in.
- Sides of 1,000,000, and written-out drawings of up to 300 by 300. None took over 2 seconds.

### Bug 1. With filler, a large zero wipes out a triangle if entries are written beside the dots
    1  ...  1
    0   \   :
    O   0   1

At size 4, this is the upper triangle of ones. At `-m 4x5`, the program exits with 0 and prints this,
with just the usual note about filler:

    1  1  1  1  1
    0  0  0  0  1
    0  0  0  0  1
    0  0  0  0  1

**The right answer** is a refusal with exit code 1, as the same triangle gets without its two `0`s: "a
large zero would spread beyond its own region". The `O` is below the diagonal, but it has filled the
region above it, such as (2, 3) and (2, 4). Rule 5 in NOTES.md rules that out, and README.md says that
if filler is all that keeps a large zero from a region with none, the drawing is refused.

It also happens at 3x4 and 5x4, mirrored, transposed, with `2`s for the `0`s, and with names. This
one at `-m 5x6` has zeros for a_{3,3} to a_{3,5}, a_{4,4}, a_{4,5} and a_{5,5}, and should be refused too:

    a_{11}  a_{12}  ...  a_{1n}
      0     a_{22}  ...  a_{2n}
              0      \     :
      O              0   a_{mn}

### For the owner to decide
These follow README.md or NOTES.md, but could hurt a user. Each exits with 0.

1. **Filler erases a band.** examples/tridiagonal.txt at 4x6 keeps three entries in each of two
   corners, and is otherwise zeros. examples/identity.txt at 4x6 has two ones. The note says "filler",
   but not that the diagonals' values are gone. NOTES.md already asks whether to refuse these.
2. **With filler, no run stops short.** This is three times the identity at size 4, but at 2x4 its rows
   are `3 2 1 0` and `0 1 2 3`, with only the note about filler. That follows the ticket, but rule 3 in
   NOTES.md says that a run that stops short does so at every size.

       3  ...  0
       :   \   :
       0  ...  3

3. **Filler lets a drawing that's written as n by n skip rows.** With `a_{11} ... a_{1n}`, `: \ :` and
   `a_{n1} ... a_{nn}` as its rows, size 3x5 gives the rows of a that are numbered 1, 3 and 5.
4. **n counts rows if the columns are fixed, even when both are given.** With `1 n`, `: :` and `m mn`
   as its rows, size 4x2 begins `1 4`, and not `1 2`. NOTES.md says so, but README.md says only that n
   is the number of columns.
5. **Some subscripts are misread with no warning.** `a_{10} ... a_{14}` at size 5 is `a_{1,0}` to
   `a_{1,4}`, so a printed `a_{12}` may not read back as itself. Books write `a_{1n-1}` for
   `a_{1,n-1}`, but it's read as `a_{n-1}`, and makes `a_{11}` a single subscript. That's usually
   refused, but `a_{11} ... a_{1n-1}` at size 12 is twelve `a_{11}`s.
6. **Terms beside a run with a fixed step aren't checked.** At size 6, `1 2 4 ... n+1` is
   `1 2 4 5 6 7`, and `x -x^2 x^3 ... x^n` has just the one minus.

## 2027-01-09, a second review, of commit 506aeb8
One more bug was found, which takes an unusual drawing. The program wasn't changed, so bug 1 is still open.

### What was tried
Mostly what the first review left: drawings without filler, `&`, `--length` and the command line.
- About 75 drawings by hand, such as block, arrow, periodic and elementary matrices, and bands with
  their first terms written out.
- 18,000 generated figures of runs with a known answer, drawn tight and roomy. Thirteen differed. The
  eight that I read have a cell that's closed in as drawn, though its runs don't meet, so either
  answer is fair.
- 41,000 tangles of runs among large zeros, at random sizes and lengths, against their mirror image or
  transpose. Ten differed, and the nine that I read have a loose entry, as README.md warns.
- 16,000 drawings made from known band matrices. None panicked. Many show too little of their matrix
  to get it back, and a sample of those led to item 8 below.
- Odd sizes and options, odd spaces and line ends, 800 runs, 48 lengths and 40 bands. One thing was
  slow: a 300 by 300 checkerboard of `1` and `O` takes 105 seconds, and 0.4 with `0` for `O`. I didn't
  count that, since it has no dots to expand.

### Bug 2. A large zero gets through a border where one diagonal ends at the corner of the next
    1  ...  ...  ...  ...  1
        \                  :
             1             :
        1                  :
             \             :
    O             1   ...  1

At `-m 6 -l p=3`, the program exits with 0, gives no note, and prints the matrix on the left. **The
right answer** is on the right:

    1  1  1  1  1  1        1  1  1  1  1  1
    0  1  0  0  0  1        0  1  1  1  1  1
    0  0  1  0  0  1        0  0  1  1  1  1
    0  1  0  0  0  1        0  1  1  1  1  1
    0  0  1  0  0  1        0  0  1  1  1  1
    0  0  0  1  1  1        0  0  0  1  1  1

The region above the diagonals has no large zero, and is closed in by ones. The `O` is below both
diagonals, so by rule 5 it mustn't fill that region. Entries that touch at a corner close a region
elsewhere: with `:` for the second `\`, and the bottom row lengthened to meet it, the region is ones.

It also happens at `-m 4 -l p=2` and `-m 8 -l p=4`, mirrored, transposed and with names. No filler is
involved, though README.md names filler as the only case where a zero is known to leave its region.

### For the owner to decide
These go on from the first review's list. Each exits with 0, and gives no note.

7. **Writing out one more term can cut a large zero off from its band.** At size 7, the drawing on the
   left has zeros all down its diagonal. The one on the right has `0 1 1 1 1 1 0` there, since each
   end's `O` fills just its own cell, and the rest follows its border. This is the other side of bug 2,
   so the two are best decided together.

       O  1     O          O  1           O
       1     \             1     1
          \     1             1     \
       O     1  O                \     1
                                    1     1
                           O           1  O

8. **One `\` carries on just one diagonal, and a large zero takes the rest of the band.** Books often
   draw a band, or a block that repeats, with a single `\`. At size 6, the middle rows of the drawing on
   the left have no `-1`s, and those of the one on the right are all zeros.

        2  -1   O           0  1            O
       -1   \  -1          -1  0
        O  -1   2                 \
                                      0     1
                            O        -1     0

9. **A diagonal matrix that counts down to 0 isn't diagonal.** README.md says that `n-1 ... 0` counts
   down, but here that fills the whole inside. At size 5 the second row is `0 3 2 1 0`, and the third
   is `0 2 2 1 0`. The same drawing from `n` down to `1` is diagonal.

       n-1   0   ...  0
        0   n-2  ...  0
        :    :    \   :
        0    0   ...  0

10. **A cell can look like another number.** `e-1 ... ne-1` at size 4 prints `e-1 2e-1 3e-1 4e-1`, which
    other programs read as 0.2, 0.3 and 0.4, and which this one refuses to read back.
11. **Some slips are read as something else.** A missing `&`, as in `2 -1 & 0 & ... & 0`, makes one
    entry, `1`. The row `x_1 ... x_m` is all `x_1`s, since m is 1. Rows that end in a CR alone are
    joined into one.
