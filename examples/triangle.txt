1  ...  n
    \   :
O       1
