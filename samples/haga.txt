# Haga's theorem. Folding a corner to the middle of the far edge lays the bottom edge across the
# left one at exactly a third. The fold that finds the middle isn't part of the pattern.
V 0 1/8 1 5/8
M 0 1/3 1 1/3
M 0 2/3 1 2/3
