1  ...  1
:       :       O
1  ...  1
            2  ...  2
    O       :       :
            2  ...  2
