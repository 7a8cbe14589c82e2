Title: Night Shift
Setter: Owl

Grid:
N I G H T
O # U # R
T R A D E
E # R # A
S I D E D

Across:
1,2 Sentry after dark (5,5) = NIGHT GUARD
4 Buy and sell (5) = TRADE
5 Allied oneself (with) (5)

Down:
1 Jottings kept by 1 across (5) = NOTES
2 See 1 across
3 Part of a tyre (5) = TREAD
