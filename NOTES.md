# Notes

## Open questions about the spec
- **Where does a run that tips end?** The spec freezes on the greatest bending, and also stops where
  the beam tips. Here tipping wins: the last picture is the beam going over. It has no support
  forces, since none could balance it, and it names the greatest bending up to then.
- **Does "greatest bending" count hogging?** Here it does. It's the size of the bending moment,
  sagging or hogging, anywhere along the beam.
- **Does a fastened support stop the beam from turning?** Here it doesn't. It's a pin, which can pull
  as well as push. There's no built-in end, so a beam needs at least two supports.

## Rules that must always hold
1. In every frame the support forces balance the loads, both as forces and as moments.
2. An unfastened support never pulls.
3. The beam never sinks through a support or leaves a fastened one, and a support that it has left
   carries nothing.
4. The frozen frame is the one with the greatest bending, and the earliest if several tie.
5. The animation stops where the beam would tip, and never stops a beam that could stand.
6. The worst bending shown at a point is the worst that the point has had in any frame so far.
