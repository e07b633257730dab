# Made-up beaches. Arcs run clockwise, in degrees that the waves come from.
Main Beach: open 40-160, blocked 85-95
Lighthouse Point: open 320-80
Back Beach: open 110-220, blocked 190-200
Kiddies Corner: open 300-20, blocked 340-10
