# The bolt at the left end has to pull down as the diver walks out.
title A diving board
plank 4 m 40 kg
support 0 m fastened
support 1.5 m
walker 75 kg Diver
