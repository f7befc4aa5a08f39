# Notes

## Open questions about the spec
- Should a name with a point just before its unit, as in `walker 80 kg + 20. kg`, be refused? The
  ticket's rule needs a digit there, and says that other names stay, so it's kept as a name, like
  "1. N. Smith". But `20. kg` is accepted as a walker's own weight.

## Rules that must always hold
1. In every frame the support forces balance the loads, both as forces and as moments.
2. An unfastened support never pulls.
3. The beam never sinks through a support or leaves a fastened one, and a support that it has left
   carries nothing.
4. Unless the beam tips, the frozen frame is the one with the greatest bending, and the earliest if
   several tie.
5. The animation stops where the beam tips, and never stops a beam that could stand. The beam stands
   at every whole millimetre before the one that's named, and can't stand at that one.
6. The worst bending or shear shown at a point is the worst that the point has had in any frame so
   far. In a still, that's the frames before its moment, and the moment itself.
7. Whether the beam tips, when, and to which side never depend on the step.
8. A refused scene leaves every file as it was.
9. In every picture, a walker's label is clear of the other labels and of every head, and wholly
   inside the picture. With `--shear`, no label overlaps another, short of the 45-figure caption
   that's noted below.
10. Each figure in the table is one that the frame it names really has, and no frame has a worse one.
11. In every frame, the bending changes between any two places by the area under the shear between
    them, and no place has more shear than the worst that's named.
12. None of `--shear`, `--table` and `--after` changes the frames, the tipping or the frozen moment.
13. Any forces and bending in a still are those for the walkers' exact places, whatever the step.
    Rules 1 to 3 and 11 hold of it as of a frame, except that it can be worse than the worst that the
    summary names, which comes from the frames alone.
14. A wrong `--after` writes nothing.
15. No weight in kg, N or kN on a walker's line is silently ignored.
    README.md says what counts as one.
16. A picture looks and plays the same beside others in one page as it does alone, and leaves the
    rest of the page alone. The same description and options always give the same bytes.
17. Up to any tipping, every moment with a walker over a support is a frame, whatever the step.
18. From a tipping on, a still is the animation's last picture, with the walkers where they were
    when it tipped, even if the beam could have stood again further on. The summary ends as in
    "After 6 m: the plank has tipped.", and the exit code is 0.

## Other rules
- A run that tips ends on the tipping, and the last picture is the beam going over. It has no support
  forces, since none could balance it, and it names the greatest bending up to then.
- Hogging counts as bending. The greatest bending is the size of the moment, sagging or hogging,
  anywhere along the beam.
- A fastened support is a pin. It can pull as well as push, and doesn't stop the beam from turning.
- The frames on both sides of a stepping on or off are a millimetre apart. A walker at the very end
  is on the beam.
- The millimetre before a tipping is the last frame, and counts like any other. A beam that tips
  while it's still empty has no frames.
- The walkers keep a steady pace, and each frame is on show while they're nearest to it. The empty
  beam is shown for a second before and after them, and for two seconds across a gap.
- The worst bending and the lift-offs are found among the frames, so they can be up to a step from
  the true moment. A long step can miss a brief lift-off.
- Walkers move in whole millimetres. So a beam stands if it would only tip for part of a millimetre,
  such as just before the next walker steps on.
- A beam whose load is centred exactly over its last support stands. A support that touches the beam
  with no force shows 0 N, and hasn't been lifted off.
- If several places in one frame tie for the greatest bending, the leftmost is named.
- The frozen picture shows the worst bending of the whole crossing, including the later frames.
- The sag and the bending are drawn as 90 straight pieces, with corners at supports and walkers too.
  The shading has a corner wherever a walker has stood, unless leaving it out cuts no more than 2
  pixels off it.
- The sag has one scale throughout, which draws the largest movement at a fixed size. Sagging moments
  are positive, and are drawn downward.
- Numbers are shown to three figures or the nearest whole unit, so a frame's forces may not add up
  in the last figure. One below a millionth is shown as ≈0.
- In a crowd of walkers or supports, a label that has no room is left out. Walkers' labels are
  stacked in up to four rows, and stay below the captions. Their width is a generous guess.
- The timeline has no "middle lifted" lane when there are only two supports.
- Every frame is in the file, at about 5 kB each, or 20 to 80 kB on dozens of spans. So a very
  short step, or the default one on dozens of spans, makes a very large file, even within the limit
  on frames. `--shear` adds up to half as much again.
- The default step is the longest of 1, 2 or 5 mm times a power of ten that takes 80 or more to
  cross the beam and 25 or more to cross its longest span or overhang, or else 1 mm. It isn't
  lengthened to fit the limit on frames.
- A scene with too many frames is refused within a second, however many it has, and no SVG is
  printed. Any other mistake in the description is reported first.
- In looking for a weight in a name, digits, spaces and letters are those of any script. So a
  no-break space doesn't hide one, and "2 Núñez" isn't one.
- `--out` is refused if it names the description, or an exact copy of it, however that was read.
- A worst shear of 0 N still names its place, which is the left end of the empty beam.
- The shear diagram is below the bending, and the timeline is below both. The worst shear is marked
  on the positive side if its place has the same size both ways.
- The shear's line runs through every value that a place has, so a walker over a support makes a
  spike. Its shading is the worst in each column of pixels, drawn to within a pixel. That comes from
  the frames alone, so a long step gives it teeth.
- With `--shear`, a support's long labels get more room, so in a crowd of supports they may be in
  other rows, or left out. Without it, they keep a fixed width, and very long ones can touch. In
  either picture, a caption with some 45 figures in it reaches the note about the sag.
- With `--table`, the summary only has the worst shear if `--shear` is given too.
- A still has the animation's scales, unless its moment falls between frames and needs more room.
  Its timeline hides what's still to come, and it only marks the worst shear if the beam has tipped.
- A page's own classes and text styles don't reach into a picture, but a rule that it gives for an
  SVG tag, such as `svg` or `text`, does. Two copies of one picture have the same ids, and look
  right.
- A still's summary line gives every support, even one whose label has no room in the picture.
- The limit on frames applies to a still too. A mistake in the description is reported before an
  `--after` that's past the end of the walk. That end is the same whether or not the beam tips.
