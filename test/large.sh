#!/bin/sh
# Runs the built program, $PROGRAM, on scenes far larger than a lecture would have.
set -eu

# This is for the scenes of 40 and 60 spans. slow/default-step.sh runs them with no step line.
STEP=${STEP-step 10 cm}

# Writes a beam of $1 metres and $2 kg, with a support of kind $3 at each metre.
beam() {
  echo "ladder $1 m $2 kg"
  for at in $(seq 0 "$1"); do echo "support $at m $3"; done
}

walkers() {
  echo 'spacing 1.3 m'
  for number in $(seq 1 "$1"); do echo "walker $((40 + number * 37 % 70)) kg"; done
}

# Draws the scene on standard input, and checks that the file is whole and its numbers are finite.
draw() {
  "$PROGRAM" "$@" --out large.svg 2> summary
  grep -q '^Worst bending: ' summary
  test "$(tail -n 1 large.svg)" = '</svg>'
  if grep -qE 'NaN|Infinity' large.svg; then exit 1; fi
}

{ beam 40 200 ''; walkers 40; echo "$STEP"; } | draw
{ beam 60 0 ''; walkers 2; echo "$STEP"; } | draw
{ beam 4 20 ''; walkers 3; echo 'step 2 mm'; } | draw
{ beam 200 0 fastened; walkers 1; echo 'step 50.5 m'; } | draw

# Draws the scene on standard input with its shear, and checks that its table has $1 whole rows.
draw_and_tabulate() {
  cat > scene.txt
  draw --shear < scene.txt
  grep -q '^Worst shear: ' summary
  "$PROGRAM" scene.txt --table --shear --out large.csv 2> table-summary
  cmp summary table-summary
  test "$(grep -cE '^[0-9]+\.[0-9]{3}(,(-?[0-9]+\.[0-9]{3})?){12}$' large.csv)" = "$1"
}

{ beam 40 200 ''; walkers 40; echo "$STEP"; } | draw_and_tabulate 401

# Checks that the scene on standard input is refused at once, and that the last SVG is left alone.
refuse() {
  cat > scene.txt
  before=$(cksum large.svg)
  code=0
  timeout 1 "$PROGRAM" scene.txt --out large.svg > printed 2> summary || code=$?
  test "$code" = 1
  grep -qF 'more than 20000 frames' summary
  test ! -s printed
  test "$(cksum large.svg)" = "$before"
}

refuse << 'END'
plank 4000 m 60 kg
support 0 m
support 4000 m
walker 80 kg
step 5 mm
END

refuse << 'END'
plank 9223372036854775806 mm 1 N
support 0 m
support 1 m
walker 1 N
step 1 mm
END

# No one of these walkers takes 20000 steps, but they take 95 million between them.
{ beam 19 20 ''; printf 'step 1 mm\nspacing 20 m\n'; yes 'walker 1 N' | head -n 5000; } | refuse

# These take few steps, but pass over a support 25 million times.
{ beam 5000 20 ''; printf 'step 9000 m\nspacing 1 mm\n'; yes 'walker 1 N' | head -n 5000; } | refuse

# This has exactly 20000 frames.
printf 'plank 19.997 m 20 kg\nsupport 0 m\nsupport 19.997 m\nwalker 90 kg\nstep 1 mm\n' | draw
test "$(grep -c '>Walked ' large.svg)" = 20000

# The shear's shading doesn't grow with the frames before it, so it adds less than a tenth.
plain=$(wc -c < large.svg)
printf 'plank 19.997 m 20 kg\nsupport 0 m\nsupport 19.997 m\nwalker 90 kg\nstep 1 mm\n' |
  draw_and_tabulate 11
test "$(grep -c '>Walked ' large.svg)" = 20000
test "$(wc -c < large.svg)" -lt $((plain * 11 / 10))

# These are the largest length and weights that can be read.
cat > largest.txt << 'END'
plank 9223372036854775806 mm 9223372036854.775807 N
support 0 mm fastened
support 1 mm
support 2 mm
walker 9223372036854.775807 N
END
draw < largest.txt
draw_and_tabulate 13 < largest.txt

# Draws a still of the scene on standard input after $1, and checks that it names $2 supports.
still() {
  draw --shear --after "$1"
  if grep -q '<set' large.svg; then exit 1; fi
  test "$(tail -n 1 summary | sed 's/^After .* Supports: //' | grep -o ' at ' | wc -l)" = "$2"
}

still 9223372036854775806mm 3 < largest.txt
{ beam 200 0 ''; walkers 1; echo 'step 50.5 m'; } | still 12.345m 201
printf 'plank 19.997 m 20 kg\nsupport 0 m\nsupport 19.997 m\nwalker 90 kg\nstep 1 mm\n' |
  still 19.997m 2
