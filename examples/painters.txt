# A light plank on three trestles. A walker in one span lifts the far end of the other.
title Three painters cross a plank
plank 6 m 15 kg
support 0 m
support 3 m
support 6 m

walker 62 kg Ada
spacing 1.1 m
walker 90 kg Ben
spacing 2.4 m
walker 35 kg Kit
