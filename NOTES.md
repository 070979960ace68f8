# Notes

## Open questions about the spec
None.

## Rules that must always hold
1. Every cell of the result has exactly one value.
2. What I wrote is never changed: each entry is in the result, in a cell of its own.
3. Each run is constant or steps evenly in each of its numbers, from the entry at one end to the entry
   at the other, unless it stops short. A run that stops short does so at every size that gives a matrix,
   and puts only its one value between its ends.
4. Runs that meet agree there, or else I get no matrix. Values agree when they print the same.
5. A large zero fills its own region, and no other.
6. Nothing is made up: a size that's too small, or a region with no determined value, is refused with
   an explanation, and no part of a matrix is printed.
7. The printed rules give the printed matrix, with names too.
8. A term that I wrote beside a run whose step changes with the size carries on that step in all of its
   numbers, if it's like the run's ends, or else I get no matrix. README.md gives the exceptions.
9. A large zero that moves into a column gives the same answer as if I'd typed it there.
10. A 0 that doesn't stand alone is never moved or dropped, even if only filler leads to it. Typing `O`
    for one that does never changes the matrix, the rules or a refusal, unless that changes whether
    another 0 stands alone.
11. Dots never turn one name into another, or give a subscript or power that isn't whole.
12. When I give rows and columns, the matrix has just that many of each.
13. Diagonal dots are filler only if I give rows and columns, and the dots don't allow that shape, so
    filler never replaces a matrix that they give as runs. Nor does it wipe out values that they stand
    for, and a large zero never takes its place, even from both sides.

## Other rules
### Reading a drawing
- Words that overlap on the screen are in the same column. Tab stops are 8 apart, and empty lines are skipped.
- If every row has the same number of words, they're read in order when they're typed with single spaces from one margin, or when they can't be lined up.
- An `O` beyond the first or last column moves into it if its row has a blank there, and at most one space lies between it and the column's edge. That edge is as far as the column's entries and dots reach, in any row. If any `O` on that side can't move, all on that side keep a column of their own. The left side's move before the right's.
- After those, an `O` between two columns moves to a blank beside it if dots pass there, or if the gap isn't 2 wider than every gap with no `O` left in it. Otherwise, or with no blank beside it, it gets a column of its own.
- A zero stands alone if no dots lead to it and no entry touches it. A `0` is then read exactly as an `O` typed in its place, and any other zero, such as `0.0`, `-0` or `a-a`, is a large zero that keeps its column. All are judged at once, and only once, while each has a column. So if one `0`'s column is all that parts another from an entry, both are large zeros, but with an `O` typed for the first, the other is an entry. Typing an `O` can also part a `0` from an entry, as when the rows can then only be read in order.
- An entry has no parentheses, and is divided only by numbers. The powers of m and n are from 1 to 9.
- Messages give places as (row, column), and say whether that's in the drawing or the matrix.

### Names
- A name is a capital or small letter of the Latin or Greek script, so `ϕ` and `â` are names, and a raised `ⁿ` isn't.
- Names aren't reordered or multiplied out: `xy` and `yx` are different terms, `xx` isn't `x^2`, and `a+b` doesn't agree with `b+a`.
- Terms that are added up stand where the first of them stood.
- A term that comes to 0 needn't have whole subscripts, so `-a_1 ... a_2` at size 3 is `-a_1 0 a_2`.
- `3e+2f` is refused, as `1e-5x` is. `2f+3e` is read, and so is `3e + 2f` between `&`s.
- Where the drawing fixes m or n, or ties m to n, terms are added up with that put in. So in a square drawing, `a_m+a_n` is the one term `2a_n`.
- The size plays no part in whether entries are alike, so `nx-4x` is like `x` even at size 4.
- A name that's typed counts for reading `a_{12}` and for naming lengths, even if its term comes to 0.
- Lengths to choose are p to w, and then p9, p10 and so on.
- A run with unlike ends is refused before the size or the lengths are looked at, unless diagonal dots are taken as filler. Then that goes for what's left.
- A rule has spaces between its terms, and none in its braces. Its coefficients are multiplied out, as in `jx - x`, unless they have a letter in the denominator, as in `(j - 1)x/(n - 1)`.

### Stretching
- An entry on an edge of the drawing stays on that edge, and entries that are side by side stay so.
- Entries that touch at a corner part if staying together would stop a run from stretching. Pairs that carry on a run's line are settled first. If some pairs pull against each other, none of equal standing stays together, even elsewhere in the drawing. It may then be refused, or ask for more lengths.
- A loose entry's neighbors are those in its row and column, across blanks, and it stays in line with them. If it has none, the drawing is refused.
- Entries in one row, column or diagonal can't pass each other in it.
- A run's two ends can't share a cell, so size 1 is too small for `1 ... n`.
- For a drawing that can't stretch, one number as the size has to be its longer side.

### Filler
- The shape on the `Size:` line, such as n by n, alone decides whether dots are filler. A size of that shape keeps them as runs, even if it's too small or gives a run a length that isn't whole. At any other shape they're filler, even if as runs they'd be refused for unlike ends, for their lengths or for an entry that nothing places.
- Columns and lone `0`s are settled with the dots in place. A row or a column that held only filler stays, as blanks.
- The regions that take the place of filler are those that a large zero would fill if it were typed in the dots' cells. Their rule gives an entry if it prints the same in that entry's cell, at the size that was asked for.
- If filler doesn't help, the reason is the first of these: a run stops short; the dots would be in a large zero's region of the drawing, even at a size where that has no cells; what's left is refused; a region that takes their place has merged with a large zero's, or its rule doesn't give an end.

### Terms beside a run
- An entry that touches a slanting run's end at a corner is checked at just those sizes where it still touches it.
- The first entry that doesn't fit is named, ahead of any region with no determined value, runs that disagree or a subscript or power that isn't whole. If the run's own next cell has such a subscript or power, the message says that too.
- "The next size that fits" is only about room for the entries, so a term may still be refused at that size.

### Bands with no dots
- An entry is 0 for this rule if it's 0 in letters, so `n-6` makes a band even at size 6.
- If several pairs have the same first entry, the message takes the second in reading order too.
- It's refused after a term that doesn't carry on or a region with no determined value, and ahead of runs that disagree or a subscript or power that isn't whole.

### Regions and output
- A run borders a region that's beside one of its inner cells, or beside an end where the drawing has a blank that goes on along the dots. A run that stops short also borders any region beside the end that gives it its value. Lying beyond a run in its line doesn't count.
- A line of slanting dots that goes on past an entry, as another run, doesn't stop there. So a parallel run that starts at that entry's corner opens a band, and doesn't close the border.
- Once entries and runs have moved past each other, a large zero's region is the one whose border is most like that of the region it's drawn in, and never one across a run from it. If its region splits or merges with another, it fills each result that can still be recognized by its border. A region that's like none in the drawing gets no zero, so it follows its border or is refused.
- A region may shrink to nothing, and then isn't listed.
- Unless a run that stops short borders it, each number in a region's rule has the form a + bi + cj, and has to fit each bordering run from end to end. So a multiplication table is refused.
- Beside a run that stops short, the border's values are compared at the size that was asked for. A horizontal or vertical run there that doesn't stop short has to have the value from end to end.
- A blank that's closed in by entries alone, none of which ends a run, has no determined value.
- The printed rules are for the size that was asked for, even though they're written in letters.
- If a region's inequalities take in another rule's cells, its line also names one of its own cells.
- Values are printed in lowest terms. If the drawing has a decimal in it, they're printed as decimals wherever that's exact.
- If whole entries step through fractions, in a drawing with no decimals, a note on standard error names the first such run. An entry with names is whole if all of its numbers are. A run that stops short gets none.
