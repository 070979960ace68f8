0   1       O
:   \   \
0  ...  0   1
1   2  ...  n
