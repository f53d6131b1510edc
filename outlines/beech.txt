# A beech leaf. The path starts at the foot of its stalk.
M 47 200 C 49 188 49 178 48.5 168
C 14 160 -4 128 2 94 C 8 56 44 40 58 0
C 64 38 98 58 100 98 C 102 132 82 160 52 168
C 52.5 178 52.5 188 51 200 Z
