# birdband

A library for C that reads a birdwatcher's description of colored leg bands, finds the studies whose schemes could fit, and writes the sighting in each one's notation.
