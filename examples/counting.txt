   1     ...   n
   :           :
mn-n+1   ...  mn
