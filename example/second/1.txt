batch 1
1: 1 4 3
2: 4 3=1
3: 3 4 5 1 2
4: 2
5: blank
6: 4 1 2
