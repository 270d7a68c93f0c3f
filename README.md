# spirals

A Stet package that evaluates a road's straights, arcs and clothoid spirals in 128-bit fixed point.
