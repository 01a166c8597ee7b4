# shadows

Projects flat panels onto one another from a distant or nearby light, and returns the lit and shaded parts of each as polygons with areas.
