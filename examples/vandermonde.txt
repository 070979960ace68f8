1  x_1  ...  x_1^{n-1}
:   :            :
1  x_m  ...  x_m^{n-1}
