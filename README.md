# balls
Finds the smallest circle, sphere or higher-dimensional ball around a set of points.
