import ./description

fn svg_of(lines: Str) -> Text {
  scene = description.parse(lines.replace("; ", "\n"))
  svg(scene, crossing.cross(scene))
}

test "the worst moment is drawn with its support forces" {
  picture = svg_of("plank 4 m 0 N; support 0 m fastened; support 1 m; walker 600 N Ada")
  expect picture.contains(">pulls 1800 N<") and picture.contains(">2400 N<")
  expect picture.contains(">Ada 600 N<")
}

test "a support that the beam has left is marked" {
  expect svg_of("plank 4 m 0 N; support 0 m; support 2 m; support 4 m; walker 320 N")
    .contains(">lifted off<")
}

test "a title or a name can't add markup" {
  picture =
    svg_of("title <b> & \u{1}; plank 4 m 0 N; support 0 m; support 4 m; walker 1 N <script>")
  expect picture.contains("&lt;b&gt; &amp; \u{fffd}") and not picture.contains("<script")
}

test "a scene with no weight in it has no scale, and is still drawn" {
  picture = svg_of("plank 1 mm 0 N; support 0 m; support 1 mm; walker 0 N")
  expect not picture.contains("NaN") and not picture.contains("inf")
}
