// What the parts of the picture share. Everything here is in pixels, with y growing downward.
import ./scene { Beam, Millimetres }
import ./statics { Load }

pub const width = 960.0
pub const beam_left = 120.0
pub const beam_right = 840.0

// Curves are drawn as this many straight pieces, and have corners at supports and walkers too.
const pieces = 90

pub fn x_of(beam: Beam, place: F64) -> F64 {
  beam_left + place / F64(beam.length) * (beam_right - beam_left)
}

// Returns the places at which a curve is worked out, in order.
pub fn stations(beam: Beam, loads: [Load]) -> List<Millimetres> {
  var places: List<Millimetres> = beam.supports.map(support => support.at)
  for load in loads { places.push(load.at) }
  for i in 0..=pieces { places.push(Int(i128(beam.length) * i / pieces)) }
  places.sort()
  places.dedup()
  places
}

// Returns the factor that draws `largest` as `pixels` long. If it's zero, so is all that's scaled.
pub fn scale_for(largest: F64, pixels: F64) -> F64 {
  if largest > 0.0 { pixels / largest } else { 0.0 }
}

pub fn px(value: F64) -> Text { value.to_fixed(1).trim_suffix(".0") }

pub data Point { x: F64, y: F64 }

// Returns a point at each of `places`. `y_of` is given the number of the place.
pub fn line_along(beam: Beam, places: [Millimetres], y_of: fn(Int) -> F64) -> List<Point> {
  List.filled_by(places.size, i => Point { x: x_of(beam, F64(places[i])), y: y_of(i) })
}

// Returns the value of a `points` attribute.
pub fn points(line: [Point]) -> Text { line.map(point => "{px(point.x)},{px(point.y)}").join(" ") }

// A label that's centred on `x`.
pub data Label { x: F64, width: F64 }

pub fn Label.overlaps(self, other: Label) -> Bool {
  (@x - other.x).abs() < (@width + other.width) / 2.0
}

pub fn Label.is_on_page(self) -> Bool { @width / 2.0 <= @x <= width - @width / 2.0 }

// Gives each label, from left to right, the first of `rows` rows that has room for it, if any has.
pub fn label_rows(labels: [Label], rows: Size) -> List<Int?> {
  var free_from = List.filled(rows, -F64.infinity()), chosen = List<Int?>()
  for label in labels {
    row = free_from.find_where(edge => edge <= label.x - label.width / 2.0)
    if row is some(found) { free_from[found] = label.x + label.width / 2.0 }
    chosen.push(row)
  }

  chosen
}

expect label_rows([0.0, 10.0, 20.0, 30.0].map(x => Label { x, width: 30.0 }), 2) == [0, 1, none, 0]
expect px(12.04) == "12" and px(-0.26) == "-0.3"
