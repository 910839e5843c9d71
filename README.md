# contours

A Stet package that traces contour lines and filled bands from a grid of samples, by marching
squares.
