# A maple leaf, as a list of points. The first is the foot of its stalk.
100,200  98,200  98.5,152
58,163  63,146  14,112  28,105  8,66  44,74  49,58  76,86  66,30  84,38
100,0
116,38  134,30  124,86  151,58  156,74  192,66  172,105  186,112  137,146  142,163
101.5,152  102,200
