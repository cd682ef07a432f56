# wireguide

A guidance driver that locks a simulated forklift onto a signal wire in the floor.
