# creases
Compresses an origami crease pattern by recording how each line is folded from earlier ones.
