L A M P
A|G|O|A
T E_A|G
E|O N E
