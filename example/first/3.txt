batch 3
1: 3 4
2: 3 1 4 2
3: 1 3
4: 3 5
