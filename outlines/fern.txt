# A fern's frond that leans to the right. The path starts at the foot of its stalk.
M 45 200 L 43.5 200 L 43.5 178
Q 16 176 -4 152 C 0 96 34 34 90 0
C 74 48 88 108 95 160 Q 74 178 46.5 178
L 46.5 200 Z
