# Ben holds the ladder down while Ada is on the overhang. Nobody does that for him.
title One step too far
ladder 5 m 20 kg
support 0.2 m
support 3.8 m
walker 55 kg Ada
spacing 2 m
walker 85 kg Ben
