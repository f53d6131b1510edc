# A ginkgo leaf. The path starts at the foot of its stalk.
M 100 170 L 98 170 C 100 120 92 100 8 72
A 105 105 0 0 1 92 2 Q 95 30 100 46 Q 105 30 108 2 A 105 105 0 0 1 192 72
C 108 100 100 120 102 170 Z
