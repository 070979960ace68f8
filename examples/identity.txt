1       O
    \
O       1
