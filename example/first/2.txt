batch 2
1: 1 3 4
2: 5 2
3: 4 3 1  # The 1 is faint, but both of us read it.
4: 3 1
5: 2=5 4
