 2  -1       O
-1   ⋱   ⋱
     ⋱   ⋱  -1
 O      -1   2
