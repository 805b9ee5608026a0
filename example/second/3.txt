batch 3
1: 3 4
2: 3 1 2 4
3: 1 3
4: 3 5
