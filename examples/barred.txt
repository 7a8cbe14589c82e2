Title: Late Tea
Setter: Wren

Grid:
L A M P
A|G O|A
T E_A|G
E|O N E

Across:
1 Light on a desk (4) = LAMP
5 Leave (2)
6 See 1 down
7 Single (3)

Down:
1,6 Meal by the light of 1 across (4,3) = LATE TEA
2 Grow old (3)
3 Complain (4)
4 Side of a leaf (4)
