# make-target

Sets arithmetic puzzles in which children combine a few number cards to make a target.
