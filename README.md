# Bookmobile Leveling Jacks

A TCP server that simulates a bookmobile's four leveling jacks, for a control tablet to be tested against.
