#!/bin/sh
# Expands large matrices with the built program, $PROGRAM, and checks every cell.
set -e

printf '1 ... n\n   \\  :\nO     1\n' > triangle
"$PROGRAM" -m 2000 triangle > out
awk '
  NF != 2000 { exit 1 }
  { for (j = 1; j <= NF; j++) if ($j != (j < NR ? 0 : j - NR + 1)) exit 1 }
  END { if (NR != 2000) exit 1 }
' out

printf '1 0 ... 0\n0 2 ... 0\n: : \\ :\n0 0 ... n\n' > diagonal
"$PROGRAM" -m 2000 diagonal > out
awk '
  NF != 2000 { exit 1 }
  { for (j = 1; j <= NF; j++) if ($j != (j == NR ? NR : 0)) exit 1 }
  END { if (NR != 2000) exit 1 }
' out

printf '1 & ... & n\n: & & :\nmn-n+1 & ... & mn\n' > counting
seq 1 1000000 > expected
for size in 500000x2 2x500000; do
  "$PROGRAM" -m "$size" counting > out
  tr -s ' ' '\n' < out | grep . | cmp - expected
done

# The longest side that's allowed, across and down.
printf '1 ... n\n' | "$PROGRAM" -m 1000000 | tr -s ' ' '\n' | cmp - expected
printf '1\n:\nn\n' | "$PROGRAM" -m 1000000 | tr -d ' ' | cmp - expected
printf '1 ... 1 7 ... 7\n' | "$PROGRAM" -m 1000000 -l p=999998 | wc -w | grep -qx 1000000

# The same with names.
printf 'a_1 ... a_n\n' | "$PROGRAM" -m 1000000 | tr -s ' ' '\n' | tr -d 'a_{}' | cmp - expected
printf 'x^0\n:\nx^{1-n}\n' | "$PROGRAM" -m 1000000 | tr -d ' x^{}-' > out
seq 0 999999 | cmp - out

printf 'a_{11} & ... & a_{1n}\n: & & :\na_{m1} & ... & a_{mn}\n' | "$PROGRAM" -m 700x900 > out
awk '
  NF != 900 { exit 1 }
  { for (j = 1; j <= NF; j++) if ($j != "a_{" NR "," j "}") exit 1 }
  END { if (NR != 700) exit 1 }
' out

# The longest side again, with diagonal dots as filler.
printf '1 & ... & n\n: & / & :\nmn-n+1 & ... & mn\n' > filler
seq 1 2000000 > expected
for size in 1000000x2 2x1000000; do
  "$PROGRAM" -m "$size" filler > out 2> err
  tr -s ' ' '\n' < out | grep . | cmp - expected
  grep -q filler err
done

# A region takes the place of that filler, so it has to be followed and checked.
seq 1 3000000 > expected
"$PROGRAM" -m 1000000x3 filler 2> err | tr -s ' ' '\n' | grep . | cmp - expected

# A band with no dots is refused before a million rows of a million cells are worked out.
printf '2 -1 O\n-1 \\ -1\nO -1 2\n' > band
if "$PROGRAM" -m 1000000 band > out 2> err; then exit 1; fi
grep -q 'draw dots' err
