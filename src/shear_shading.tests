import ./readback

fn line_through(points: [(F64, F64)]) -> List<Point> { points.map(((x, y)) => Point { x, y }) }

test "a jump takes a pixel, and what's been shaded stays" {
  var shading = ShearShading(100.0)
  shading.cover(line_through([(120.0, 40.0), (300.0, 40.0), (300.0, 110.0), (840.0, 110.0)]))
  shading.cover(line_through([(120.0, 70.0), (600.0, 70.0), (600.0, 130.0), (840.0, 130.0)]))
  expect shading.outlines().above == line_through([
    (120.0, 40.0),
    (300.0, 40.0),
    (301.0, 70.0),
    (600.0, 70.0),
    (601.0, 100.0),
    (840.0, 100.0),
  ])
  expect shading.outlines().below == line_through([
    (120.0, 100.0),
    (299.0, 100.0),
    (300.0, 110.0),
    (599.0, 110.0),
    (600.0, 130.0),
    (840.0, 130.0),
  ])
}

test "a spike with no width is shaded to its tip" {
  var shading = ShearShading(100.0)
  shading.cover(line_through([(120.0, 100.0), (200.3, 100.0), (200.3, 5.0), (200.3, 100.0)]))
  expect shading.outlines().above[1..4]
    == line_through([(199.0, 100.0), (200.0, 5.0), (201.0, 100.0)])
}

type Tenths = Int where -30 <= it <= 30

test "an outline passes within a pixel of every column" (rises: [Tenths; 40]) {
  ys = List.filled_by(41, i => F64(rises[..i].sum()) / 10.0)
  outline = outline_of(ys).map(point => readback.Point { x: point.x, y: point.y })
  expect outline[0].x == 120.0 and outline[outline.size - 1].x == 160.0
  for column, y in ys {
    expect readback.y_at(outline, 120.0 + F64(column)).is_near(y, 1.0 + 1e-9)
  }
}
