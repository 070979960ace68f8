1   2  ...  n
n   1   \   :
:   \   \   2
2  ...  n   1
