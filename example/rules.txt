# All lengths are in centimeters.
radius 14.2       # of a stone
miss 199.6        # charged for missing the target
point a 0 61      # the fixed points, as X Y with the pin at 0 0
point b 61 0
drop 1 of 2-11    # how many worst results to drop, by the number thrown
drop 2 of 12+
