# Reviews

## 2027-01-07, after `--after` was added (7c0c39f)

**I found no bug.**

### What I tried
- 1,500 random scenes (478 tip) against a separate exact model, with ties, weightless beams, walkers
  over supports and fastened supports. Every summary, table and still's line agreed. Each scene had
  stills at both ends of the walk, on and between frames, and on both sides of any tipping.
- The drawn sag, bending and shading of 314 stills against that model. The sag and the bending were
  within about a pixel. The shading was at most 4 pixels out, in the worst case on the large side.
- Chromium showed one picture at a time in five films, even with frames of under a millisecond. By
  its text boxes, no label overlapped another or left the page in 400 stills with `--shear`.
- Some 40 odd ways to give `--after`. Markup, control characters and other scripts in titles and
  names. A description that's cut short, doubled or has CR LF, and the program piped into itself.
- `--out` as a link, a pipe, a folder and the description itself, and a full or closed output.
- Large scenes. 4,000 walkers take 7 s. A step of 1 mm with 11 supports and 8 walkers takes 24 s and
  writes 434 MB. 101 uneven supports take 21 to 36 s, even for a still. 100,000 walkers with
  `spacing 0 mm` were still running after 130 s, but no lecture has those.

### For the owner to decide
In these scenes, a semicolon stands for a new line.

1. **Two stills pasted into one web page both show the first one's beam.** Paste the SVG text of
   examples/painters.txt at `--after 1m`, and then at `--after 8m`, into one HTML file. In Chromium,
   the second has its own forces and says "lifted off" at 0 m, but its plank rests there, and floats
   over the support that carries 172 N. Each file is right alone, or through `<img>`. Does a
   handout need this to work?
2. **A long step understates the worst bending and hides lift-offs, with no warning.** Take
   `plank 6 m 15 kg; support 0 m; support 3 m; support 6 m; walker 80 kg; step 3 m`. The summary has
   "Worst bending: 27.6 N·m" and no lift-off. With `--after 1.5m`, its next line has 561 N·m and
   "lifted off at 6 m". NOTES.md allows this. Should the program warn of such a step?
3. **The default step can name the wrong place for the worst shear.** Take `plank 4.4 m 0 N;
   support 0 m; support 1.56 m; support 3.25 m; support 4.4 m; walker 400 N; spacing 1.45 m;
   walker 850 N`. `--shear` says 878 N at 0 m, but with `step 1 cm` it's 907 N at 1.56 m, as a walker
   passes that support. Against `step 2 mm` on 1,500 more scenes, this 3% was the largest shortfall.
   The bending was always within 1%, and two scenes lost a brief lift-off. Should there be a frame
   whenever a walker is over a support?
4. **A tipping that lasts less than a millimetre is missed.** Take `plank 4 m 0 N; support 0 m;
   support 3 m; walker 800 N; spacing 3.001 m; walker 800 N`. The leader passes the last support
   just before the second walker steps on, but the plank stands until 6.002 m. With
   `spacing 3.002 m`, it tips after 3.001 m. NOTES.md allows this, and it takes a contrived scene.
5. **On very many spans, the bending diagram can lose the sagging from the beam's own weight.** Take
   `plank 90 m 9000 N; walker 10 N; step 10 m`, with a fastened support at every metre. At
   `--after 0m`, the line shows level hogging across spans whose middles really sag, by half as
   much. NOTES.md allows this, as "90 straight pieces".

## 2027-01-07, a second look at the same program (0ea5e64)

**I found one small bug.** A semicolon again stands for a new line.

### The bug: the default step can miss the worst bending by more than the promised 1%
- **Input:** `plank 5 m 100 kg; walker 800 N; spacing 0.3 m; walker 800 N`, with an unfastened support
  at every half metre from 0 m to 5 m, and no `step`.
- **Right answer:** at least 87.3 N·m. README.md says that if no step is given, "the one that's chosen
  finds the worst bending to within 1%". The true worst is 88.2 N·m at 0.172 m, after 0.472 m. A
  separate exact model has that bending there, and so do `step 1 mm` and `--after 0.472m`.
- **What it did:** "Worst bending: 86.9 N·m sagging at 0.15 m, after 0.45 m.", which is 1.4% short.

The largest miss that I found is 2%, and can be checked by hand. Take `plank 4 m 0 N; support 0.1 m;
support 0.6 m fastened; support 0.9 m; support 1.45 m; support 2 m; support 2.5 m; support 2.95 m;
support 3.4 m; support 3.95 m; walker 8 kN; spacing 0.3 m; walker 8 kN; spacing 0.6 m; walker 5 kN`.
The summary says 960 N·m. After 0.425 m the plank rests on its first two supports alone, the first
carries 10400 N, and the bending under the leader is 10400 × 0.325 − 8000 × 0.3 = 980 N·m.

Of 1,500 random scenes with 3 to 12 spans, 24 missed by more than 1%. A search for bad scenes found
none with six supports or fewer.

### What else I tried
- 20,000 scenes full of ties, with symmetric supports, supports a millimetre apart, and weightless
  beams and walkers. None hung or panicked. Stills taken at frames had those frames' captions and
  forces. On 5,000 of the scenes, the output matched the program from before `--after`, byte for byte.
- Every frame of 600 animations (70 tip) against a separate exact model. The shear's line and the
  timeline's lift-offs agreed, and the shear's shading was never more than about a pixel short. The
  pictures follow each other with no gap or overlap.
- Last pictures in Chromium, such as a beam that tips while empty, no load at all, a 300 mm ruler and
  a 40 m bridge. It opens a file of 20000 frames in 13 s.
- Odd values of `--time`, and odd ways to write a weight. `--out` with four runs at once, with a write
  that fails part way, and with a run that's killed while solving. The file was whole or as it had been.
- A rail on 101 even supports takes 5 s, and 201 take 29 s. With `--shear`, 300 walkers on the beam at
  once take 4 s. 1,000 take 95 s and write 729 MB, but no lecture has those.

### For the owner to decide
1. **A long title is cut off at the picture's edge, with no warning.** In Chromium, `title Example 4.2:
   a simply supported scaffold board with two overhangs, crossed by three bricklayers` ends at "three
   bri". Should a title of more than about 85 letters be shrunk, wrapped or refused?
2. **A second weight on a walker's line is taken for a name.** `walker 80 kg + 20 kg`, for someone with
   a load, is solved as 80 kg and labelled "+ 20 kg 80 kg". On a weightless 4 m plank on its ends, that
   gives 785 N·m, where 100 kg gives 981. README.md allows any name. Should such a one be refused?
