# Haga's theorem. Folding a corner to the middle of the far edge lays the bottom edge across the
# left one at exactly a third. The fold that finds the middle isn't part of the pattern.
V 0 1/8 1 5/8

# Where the two edges of the flap land
M 0 1/3 1/2 1
M 1/2 1 1 5/8

# The third
V 0 1/3 1 1/3
