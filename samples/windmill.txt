# The traditional windmill base.

# The square in the middle
V 1/4 1/4 3/4 1/4
V 3/4 1/4 3/4 3/4
V 3/4 3/4 1/4 3/4
V 1/4 3/4 1/4 1/4

# Each sail's spine
V 1/4 1/4 0 0
V 3/4 1/4 1 0
V 3/4 3/4 1 1
V 1/4 3/4 0 1

# Each sail's hinge
M 1/4 1/4 1/2 0
M 3/4 1/4 1 1/2
M 3/4 3/4 1/2 1
M 1/4 3/4 0 1/2
