# Notes

## Rules that must always hold
1. In every frame and still, the support forces balance the loads, both as forces and as moments.
   The loads are those of the walkers' exact places, whatever the step.
2. An unfastened support never pulls.
3. The beam never sinks through a support or leaves a fastened one, and a support that it has left
   carries nothing.
4. In every frame and still, the bending changes between any two places by the area under the shear.
5. Up to any tipping, every moment with a walker over a support is a frame, whatever the step.
6. The beam tips at the first whole millimetre of the walk at which it can't stand, and never while
   it could. Whether it tips, when, and to which side never depend on the step. The animation stops
   there, and every still from then on is its last picture, even if the beam could have stood again.
7. Unless the beam tips, the frozen frame is the one with the greatest bending, and the earliest if
   several tie.
8. Each worst in the summary or the table is one that the frame it names really has, and no frame
   has a worse one.
9. The shading at a point is the worst bending or shear that the point has had in any frame so far.
   In a still, that's the frames before its moment, and the moment itself.
10. None of `--shear`, `--table` and `--after` changes the frames, the tipping or the frozen moment.
11. A run that's refused, for its description or for an option, leaves every file as it was.
12. No weight in kg, N or kN on a walker's line is silently ignored. README.md says what counts as
    one.
13. In every picture, a walker's label is clear of the other labels and of every head, and wholly
    inside the picture. With `--shear`, no label overlaps another, short of the 45-figure caption
    that's noted below.
14. A picture looks and plays the same beside others in one page as it does alone, and leaves the
    rest of the page alone. The same description and options always give the same bytes.

## Other rules

### The beam and the walk
- A fastened support is a pin, so it doesn't stop the beam from turning.
- A walker at the very end is on the beam. The frames on both sides of a stepping on or off are a
  millimetre apart.
- Walkers move in whole millimetres. So a beam stands if it would only tip for part of a millimetre,
  such as just before the next walker steps on.
- A beam whose load is centred exactly over its last support stands. A support that touches the beam
  with no force shows 0 N, and hasn't been lifted off.
- The frame just before a tipping counts like any other. A beam that tips while it's still empty has
  no frames.
- The default step is the longest of 1, 2 or 5 mm times a power of ten that takes 80 or more to
  cross the beam and 25 or more to cross its longest span or overhang, or else 1 mm. It isn't
  lengthened to fit the limit on frames.

### The picture
- The walkers keep a steady pace, and each frame is on show while they're nearest to it. The empty
  beam is shown for a second before and after them, and for two seconds across a gap.
- The frozen picture is shaded for the whole crossing, including the later frames.
- A beam that's going over is drawn with the walkers where they were when it tipped. It has no
  support forces, since none could balance it, and the picture names the greatest bending up to
  then.
- The sag has one scale throughout, which draws the largest movement at a fixed size. Sagging
  moments are positive, and are drawn downward.
- The sag and the bending are drawn as 90 straight pieces, with corners at supports and walkers too.
  The bending's shading has a corner wherever a walker has stood, unless leaving it out cuts no more
  than 2 pixels off it.
- The shear's line runs through every value that a place has, so a walker over a support makes a
  spike. Its shading is the worst in each column of pixels, drawn to within a pixel. That comes from
  the frames alone, so a long step gives it teeth.
- The worst shear is marked on the positive side if its place has the same size both ways.
- The timeline is below the diagrams. It has no "middle lifted" lane if there are only two supports.
- In a crowd of walkers or supports, a label that has no room is left out. Walkers' labels are
  stacked in up to four rows, and stay below the captions. Their width is a generous guess.
- With `--shear`, a support's long labels get more room, so in a crowd of supports they may be in
  other rows, or left out. Without it, they all get the same room, and very long ones can touch. In
  either picture, a caption with some 45 figures in it reaches the note about the sag.
- A still has the animation's scales, unless its moment falls between frames and needs more room.
  Its timeline hides what's still to come, and it only marks the worst shear if the beam has tipped.
- A page's own classes and text styles don't reach into a picture, but a rule that it gives for an
  SVG tag, such as `svg` or `text`, does. Two copies of one picture have the same ids, and look
  right.

### Numbers and the summary
- Numbers are shown to three figures or the nearest whole unit, so a frame's forces may not add up
  in the last figure. One below a millionth is shown as ≈0.
- A worst shear of 0 N still names its place, which is the left end of the empty beam.

### Refusals
- A scene with too many frames is refused within a second, however many it has. Any other mistake in
  the description is reported first.
- A mistake in the description is reported before an `--after` that's past the end of the walk. That
  end is the same whether or not the beam tips.
- In looking for a weight in a name, digits, spaces and letters are those of any script. So a
  no-break space doesn't hide one, and "2 Núñez" isn't one.
- `--out` is refused if it names the description, or an exact copy of it, however that was read.
