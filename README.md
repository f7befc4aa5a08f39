# A Load Crosses the Span

`span` is for a lecturer who wants to show engineering students what happens to a beam as a load
travels along it. You describe a plank or a ladder, its supports and the people who walk across it,
and `span` makes an animated SVG of the crossing. It shows the exaggerated sag, the force at each
support, the bending moment, the worst bending that each point has had so far, and when an end lifts
off.

## A first crossing

This description is in examples/painters.txt:

    # A light plank on three trestles. A walker in one span lifts the far end of the other.
    title Three painters cross a plank
    plank 6 m 15 kg
    support 0 m
    support 3 m
    support 6 m

    walker 62 kg Ada
    spacing 1.1 m
    walker 90 kg Ben
    spacing 2.4 m
    walker 35 kg Kit

Build the program once, and then run it on that file:

    stet release -o out/span
    out/span examples/painters.txt --out painters.svg

It saves the animation, and prints this summary on standard error:

    The right end lifts off the support at 6 m, first after 0.6 m.
    The left end lifts off the support at 0 m, first after 5.55 m.
    Worst bending: 789 N·m sagging at 1.25 m, after 2.35 m.

"At" is a place on the beam, and "after" is how far the leading walker has gone. The worst bending
is the largest moment anywhere along the beam, whether it's sagging or hogging.

Open painters.svg in a browser, and reload it to play it again. It ends frozen on the worst bending,
unless the beam tips first. Then it ends on the first whole millimetre at which the beam can't
stand. A viewer that can't animate shows just that last picture.

The animation is a series of **frames**. A frame is one moment of the walk, for which the beam is
solved and drawn. The walkers move on by a short distance, called the **step**, from one frame to
the next. There are also frames on both sides of each stepping on or off, and whenever a walker is
exactly over a support. The lift-offs and the worst figures are found among the frames.

## Describing a scene

Each line of a description begins with one of the words below, and a line that begins with `#` is a
comment. The folder examples/ has three descriptions to start from.

| Line | What it gives |
|-|-|
| `plank 5 m 20 kg` | This gives the beam's length and its own weight, which may be 0. A `ladder` is written the same way, and only looks different. |
| `support 0.5 m fastened` | This puts a support at a distance from the left end. There have to be two or more. Only a `fastened` one can pull down, so leave that word out if the beam just rests there. |
| `walker 62 kg Ada` | This gives a weight, and a name if you like. The first walker leads, and they go from left to right. |
| `spacing 1.2 m` | This says how far each walker after this line is behind the one before. |
| `step 5 cm` | This sets the step. Without it, a crossing usually takes 80 to 200 steps, or more if it needs them to take 25 across the longest span or overhang. |
| `title Two painters` | This gives the picture a heading of your own. A title of more than about 85 letters is cut off at the picture's edge. |

Lengths are in `m`, `cm` or `mm`, to the millimetre. Weights are in `kg` (to the gram, with gravity
at 9.81 m/s²), `N` or `kN`. Put a space before the unit.

A walker has only one weight, so add up a person and their load yourself. A name is refused if it
holds a weight: a digit, any spaces, and then `kg`, `N` or `kN` with no letter after it. So
`walker 80 kg + 20 kg` is a mistake, and `walker 80 kg Axle 2` isn't. A point before the unit hides
a weight from this check, so `walker 80 kg + 20. kg` is a walker of 80 kg whose name is "+ 20. kg".

If a `step` line gives more than a tenth of the longest span or overhang, the run goes on, but the
summary begins with this, whatever the options:

    Warning: with so long a step, worse bending or a lift-off may be missed.

A scene may have up to 20000 frames. One with more is refused as a mistake in the description,
whatever the options, and needs a longer step. They're counted over the whole walk, as if the beam
never tipped, and a moment that's a frame for several reasons counts once. A step with nobody on the
beam isn't a frame.

Every frame is in the SVG, at about 5 kB each, or 20 to 80 kB on dozens of spans, and `--shear` adds
up to half as much again. So the default step on dozens of spans makes a very large file, and so
does a very short step. For 40 walkers on 40 spans it's nearly 300 MB, so give such a scene a longer
step.

The beam is level, uniform and elastic, the supports are rigid, and the walkers don't bounce. Forces
and bending don't then depend on the stiffness, so none is asked for. They're solved in exact
fractions, and are only rounded to be shown.

## Running it

With no file, the description is read from standard input, and with no `--out`, the SVG is printed.
`--time` is how long one walker takes to cross, which is otherwise 6 seconds.

    out/span --time 12s < examples/overhang.txt > overhang.svg

The exit code is 1 for a mistake in the description, 2 for a wrong option or a file that can't be
read, and 3 if the SVG or the table can't be written. A beam that tips isn't an error.

You can paste the SVG's text into a web page, beside any others that `span` has made. Each looks and
plays as it does alone, and leaves the rest of the page as it was. Their classes and ids all begin
with `lcs-`, so don't give your own that prefix.

## Shear

    out/span examples/painters.txt --shear --out painters.svg

`--shear` adds a shear diagram under the bending, with a line for now and shading for the worst
positive and negative shear so far. The animation still freezes on the greatest bending. The last
picture marks the worst shear of the whole crossing, and the summary ends with it:

    Worst shear: 1388 N at 3 m, after 4.1 m.

Ties go to the earliest frame, and then the leftmost place.

The shear at a cut is the net upward force on everything to its left, and positive is drawn upward.
It jumps at supports and walkers, so both sides of a place count, but at an end only the side that's
on the beam does. A walker who stands exactly at the place counts both as just before the cut and as
just past it, even over a support.

## The figures as a table

    out/span examples/painters.txt --table --out painters.csv

`--table` prints or saves a CSV table instead of the SVG. Neither `--shear` nor `--time` changes it,
though `--shear` still adds the worst shear to the summary. For 800 N crossing a weightless 4 m
plank on its ends, with `step 400 mm`, it begins:

    at_m,sagging_Nm,sagging_after_m,hogging_Nm,hogging_after_m,pos_shear_N,pos_shear_after_m,neg_shear_N,neg_shear_after_m,push_N,push_after_m,pull_N,pull_after_m
    0.000,0.000,,0.000,,800.000,0.000,0.000,,800.000,0.000,0.000,
    0.400,288.000,0.400,0.000,,720.000,0.400,80.000,0.400,,,,

- There's a row at every tenth of each span and overhang, rounded to the nearest millimetre with
  halves to the right. Only a support's row has a push and a pull.
- Each worst is a size, and is followed by how far the leader had walked in the earliest frame that
  has it. `-0.001` is the empty beam, before anyone steps on.
- A worst that never happens is `0.000`, with an empty "after".
- Numbers are rounded from their exact values, with halves up.
- A beam that tips while it's empty has no rows.

The worst figures are found among the frames, up to any tipping. So **a walker has to stand on a
place in some frame to give the textbook's figure there.** With `step 1 m`, nobody stands at 0.4 m,
and that row has 240 N·m of sagging, not 288. Choose a `step` that divides the places that you want.

## One moment as a still

    out/span examples/painters.txt --after 2.35m --out moment.svg

`--after` draws one picture with no animation, of when the leader has walked that far. The distance
is in `m`, `cm` or `mm`, with no space, and needn't be a multiple of the step. `--shear` adds its
diagram, and `--time` changes nothing. The summary still describes the whole crossing, and then ends
with that moment's greatest bending, and each support from left to right:

    After 2.35 m: bending 789 N·m sagging at 1.25 m. Supports: 647 N at 0 m, 991 N at 3 m, lifted off at 6 m.

- The forces and the bending are those for the walkers' exact places. So between two frames, a still
  can be worse than the summary's worst, which comes from the frames alone.
- The shading is the worst of the earlier frames and of that moment.
- From a tipping on, the still is the animation's last picture, of the beam going over. The summary
  then ends as in `After 6 m: the plank has tipped.`
- It's a wrong option if the distance is negative, has no unit, is finer than a millimetre, or is
  past the moment when the last walker reaches the right end. So is `--after` with `--table`.

## What's proved, and what's tested

The program is written in Stet, whose compiler can prove that a rule holds for every scene. A test
only tries some scenes. `stet prove` checks the proofs, and `stet test --scripts` runs the tests.

The proofs use exact arithmetic, and hold for any run that finishes. They have two limits:
- They start from the scene as it was read, and stop at the numbers that are handed to the picture,
  the summary or the table.
- **"Worst" means the worst in any frame.** The beam can have more bending or shear between two
  frames, or lift off there unnoticed. With a long step, the true worst can be many times larger.

These are proved of the walk:
- Up to any tipping, there's a frame at every step while someone is on the beam, on both sides of
  each stepping on or off, and whenever a walker is over a support. They're in order, and there are
  no others, except that a beam that tips has its last frame a millimetre before.
- A description is only accepted if its whole walk has 20000 frames or fewer.
- The beam tips at the first whole millimetre of the walk at which the load is centred beyond an
  outermost support, with no other one fastened. No forces that the supports can give would hold it
  there, and the side that's named is the one that goes down.
- Whether it tips, when, and to which side don't depend on the step.

These are proved of every frame, and of every still of a standing beam:
- The loads are just the walkers who are on the beam, each at their exact place, whatever the step.
- The support forces balance the beam and those walkers, as forces and as moments.
- An unfastened support never pulls.
- The beam never sinks through a support, and a support is marked as lifted off just when there's a
  gap above it. The formula for the beam's shape (Macaulay's) is only tested.
- The greatest bending is what those loads and forces give at the place that's named. No other place
  on the beam bends more.
- The bending changes between any two places by the area under the shear.

It's also proved that a still has no forces just when the beam has tipped by that moment.

These are proved of the worst figures:
- The frame that's chosen as the worst bends most, and is the earliest if several tie.
- The worst shear really occurs in the frame and at the place that are named. No place in any frame
  has more, and every earlier frame has less.
- Each figure in the table really occurs at its place, in the frame that it names. No frame has a
  worse one, and no earlier frame has one as bad. A figure is only said never to happen if no frame
  has it. It's rounded to the nearest thousandth, with halves up. Choosing the rows, converting the
  units and filling in the cells are only tested.
- The shading for the worst bending so far takes in every frame up to then, and no later one.
  Choosing its points, working out each frame's bending there, and showing the right shading with
  each picture are only tested.

This is checked in every frame and still as the program runs. If it failed, the program would stop
and draw nothing:
- The beam hasn't left a fastened support, and a support that it has left carries nothing.

These are only tested:
- Three or more supports share the load so that the check above passes, and the shape is that of an
  elastic beam. The tests use textbook formulas and a numerical integration.
- The search for the supports that hold the beam comes to an end.
- The leftmost place is named if several tie, for the bending and for the shear.
- None of `--shear`, `--table` and `--after` changes the frames, the tipping or the frozen moment.
- The description and the command line are read as this page says. A second weight or a wrong
  `--after` is refused, a long step brings its warning, and the summary's words match its figures.
- If no step is given, it's chosen as NOTES.md says.
- A scene with exactly 20000 frames is accepted. A refusal is quick, and leaves `--out` as it was.
- `--out` doesn't overwrite the description, and each walker takes `--time` to cross.
- The drawing is right. The tests read the SVG back, for sample scenes and generated ones, and
  compare each picture with a separate model: the sag, the walkers, the forces and their arrows, the
  bending and the shear with their shading, the captions, the timeline, the toppling, the frozen
  frame and the stills. They don't run a browser, so nothing checks how the styles look, or how a
  viewer plays the file.
- Pictures can share a page. The tests read their ids, classes and style rules, and find that
  different pictures share no id, and that no rule reaches the page or restyles another picture.
  The ids of three sample pictures are checked against those that they've always had.
- Walkers' labels keep clear of each other, of the heads and of the picture's edges. With
  `--shear`, no label overlaps another. The tests measure them by Arial's widths.

This was measured, and isn't a promise:
- With no `step`, the worst bending came within 1% of that with `step 1 mm`, in each of some 1,400
  random scenes of 1 to 12 spans and 1 to 4 walkers. The largest miss was 0.3%, and the worst shear
  had the same size and place in all of them. Another scene may miss by more, so give a shorter step
  if it matters.
