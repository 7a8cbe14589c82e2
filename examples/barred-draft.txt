Title: First Draft
Note: This one has mistakes for the proofreader to find.

Grid:
L A M P
A|G O|A
T E_A|G
E|O N E

Across:
1 Light on a desk (4) = LAMP
5 Leave for 9 down (2) = GO
6 See 1 down
8 Single (3) = ONE

Down:
1,6 Meal at six, perhaps (4,4) = LATE TEA
2 Grow old (3) = AGO
3 Moan about a complaint (4)
4 Side of a leaf (4) = PAGE
