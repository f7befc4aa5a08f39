import ./description

fn svg_of(lines: Str) -> Text {
  scene = description.parse(lines.replace("; ", "\n"))
  svg(scene, crossing.cross(scene), 4s)
}

// Returns what's left on show when the animation is over.
fn ending_of(lines: Str) -> Text {
  svg_of(lines).cut_text("<g id='ending'>").1 else panic("every film has an ending")
}

test "the worst moment is drawn with its support forces" {
  picture = ending_of("plank 4 m 0 N; support 0 m fastened; support 1 m; walker 600 N Ada")
  expect picture.contains(">pulls 1800 N<") and picture.contains(">2400 N<")
  expect picture.contains(">Ada 600 N<")
}

test "the frames follow each other with no gap or overlap, and then the ending stays" {
  picture = svg_of("plank 4 m 0 N; support 0 m; support 4 m; walker 600 N; step 80 cm")
  times =
    picture.split_text("<set attributeName='display' ").list()[1..].map(set => Text(set.cut('/').0))
  expect times == [
    "to='inline' begin='0ms' end='1000ms'",
    "to='inline' begin='1000ms' end='1800ms'",
    "to='inline' begin='1800ms' end='2600ms'",
    "to='inline' begin='2600ms' end='3400ms'",
    "to='inline' begin='3400ms' end='4200ms'",
    "to='inline' begin='4200ms' end='5000ms'",
    "to='inline' begin='5000ms' end='5800ms'",
    "to='inline' begin='5800ms' end='6800ms'",
    "to='none' begin='0ms' end='6800ms'",
  ]
}

test "the ending is the earlier of two equally bad frames" {
  ending =
    ending_of("plank 4 m 0 N; support 0 m; support 4 m; walker 800 N; spacing 1 m; walker 800 N")
  expect ending.contains("Worst bending: 1225 N·m sagging at 2.25 m, after 2.25 m.")
  expect ending.contains(">900 N<") and ending.contains(">700 N<")
  expect ending.cut_text(">900 N<").1?.contains(">700 N<") == true
}

test "the frozen frame is drawn over the envelope of the whole crossing" {
  ending = ending_of("plank 4 m 0 N; support 0 m; support 4 m; walker 600 N; step 40 cm")
  (envelope, some(curve)) = ending.cut_text("<polyline class='now'") else panic("there's a curve")

  // At 3.6 m the worst is 36% of the peak, and the frozen frame has 20%. The peak is 140 pixels.
  expect envelope.contains(" 768,528.4 ") and curve.contains(" 768,506 ")
  expect curve.contains("<circle class='alarm' cx='480' cy='618'")
}

test "a tipping ends the film there, with no support forces" {
  lines = "plank 4 m 600 N; support 0 m; support 3 m; walker 1200 N; step 10 cm"
  expect svg_of(lines).contains("Walked 3.500 m") and not svg_of(lines).contains("Walked 3.600 m")
  ending = ending_of(lines)
  expect ending.contains("The plank tips to the right about the support at 3 m, after 3.6 m.")
  expect ending.contains("Worst bending until then") and not ending.contains("push")
}

test "a beam that tips under its own weight is still drawn" {
  expect ending_of("plank 4 m 10 N; support 0 m; support 1 m; walker 600 N").contains("tips here")
}

test "a support that the beam has left is marked" {
  expect svg_of("plank 4 m 0 N; support 0 m; support 2 m; support 4 m; walker 320 N")
    .contains(">lifted off<")
}

test "the scale's numbers are round" {
  picture = svg_of("plank 4 m 1 N; support 0 m; support 4 m; walker 1 N; step 1 m")
  expect picture.contains(">0.2<") and picture.contains(">1<") and picture.contains(">1.4<")
}

test "a title or a name can't add markup" {
  picture =
    svg_of("title <b> & \u{1}; plank 4 m 0 N; support 0 m; support 4 m; walker 1 N <script>")
  expect picture.contains("&lt;b&gt; &amp; \u{fffd}") and not picture.contains("<script")
}

test "a scene with no weight in it has no scale, and is still drawn" {
  picture = svg_of("plank 1 mm 0 N; support 0 m; support 1 mm; walker 0 N")
  expect not picture.contains("NaN") and not picture.contains("inf")
}
