# Notes

## Open questions about the spec
- **Where does a run that tips end?** The spec freezes on the greatest bending, and also stops where
  the beam tips. Here tipping wins: the last picture is the beam going over. It has no support
  forces, since none could balance it, and it names the greatest bending up to then.
- **Does "greatest bending" count hogging?** Here it does. It's the size of the bending moment,
  sagging or hogging, anywhere along the beam.
- **Does a fastened support stop the beam from turning?** Here it doesn't. It's a pin, which can pull
  as well as push. There's no built-in end, so a beam needs at least two supports.
- **Should the moment of tipping be found between steps?** Here it isn't, so
  examples/overhang.txt is said to tip after 6.15 m, though it first would after 6.106 m. The last
  picture could be put at that millimetre. A tipping that lasts less than one would still be missed.
- **Should a scene with very many frames be refused?** Here there's no limit, and the whole film is
  made in memory. A 10 m plank with a 1 mm step takes 150 MB and makes a file of 46 MB, and both
  grow with the frames.

## Rules that must always hold
1. In every frame the support forces balance the loads, both as forces and as moments.
2. An unfastened support never pulls.
3. The beam never sinks through a support or leaves a fastened one, and a support that it has left
   carries nothing.
4. The frozen frame is the one with the greatest bending, and the earliest if several tie.
5. The animation stops where the beam would tip, and never stops a beam that could stand.
6. The worst bending shown at a point is the worst that the point has had in any frame so far.

## Other rules
- There's a frame at each multiple of the step while someone is on the beam, and on both sides of
  each stepping on or off, a millimetre apart. A walker at the very end is on the beam.
- The walkers keep a steady pace, and each frame is on show while they're nearest to it. The empty
  beam is shown for a second before and after them, and for two seconds across a gap.
- The worst bending, a lift-off and a tipping are given at the frame where they're seen, so they can
  be up to a step from the true moment. A long step can miss a brief lift-off.
- Walkers move in whole millimetres. So a beam stands if it would only tip for part of a millimetre,
  such as just before the next walker steps on.
- A beam whose load is centred exactly over its last support stands. A support that touches the beam
  with no force shows 0 N, and hasn't been lifted off.
- If several places in one frame tie for the greatest bending, the leftmost is named.
- The frozen picture shows the worst bending of the whole crossing, including the later frames.
- The sag and the bending are drawn as 90 straight pieces, with corners at supports and walkers too.
  The shading has a corner wherever a walker has stood, unless leaving it out cuts no more than 2
  pixels off it.
- The sag has one scale throughout, which draws the largest movement at a fixed size. Sagging moments
  are positive, and are drawn downward.
- Numbers are shown to three figures or the nearest whole unit, so a frame's forces may not add up
  in the last figure. One below a millionth is shown as ≈0.
- In a crowd of walkers or supports, a label that has no room is left out.
- Every frame is in the file, at about 5 kB each, or 20 to 70 kB on dozens of spans. So a very
  short step makes a very large file.
- `--out` is refused if it names the description, or an exact copy of it, however that was read.
