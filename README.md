# motion
A driver for a cheap motion sensor, which timestamps its samples and calibrates itself.
