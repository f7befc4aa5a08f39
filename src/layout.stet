// Decides which diagrams a picture has, how tall it is, and in which row each label along the beam
// goes.
//
// The picture with the shear promises that no label overlaps another, which is rule 13 of NOTES.md.
// So there, a long label gets all the room that it needs, even if that crowds out its neighbour.
// The plain picture makes no such promise. Its labels all get the usual room, so their rows don't
// depend on what they say, but very long ones can touch.
import ./bending_diagram { BendingDiagram }
import ./canvas { Label }
import ./chart { PlaceLabel }
import ./crossing { Frame }
import ./diagram { Diagram }
import ./scene { Beam }
import ./shear_diagram { ShearDiagram }
import ./statics
import ./wording

const plain_height = 730.0

// These are the usual room for a support's force, and for a place under a diagram.
const force_width = 84.0
const place_width = 52.0

// `diagrams` go from top to bottom. `force_rows` has a row for each support's force, unless there's
// no room for it.
pub data Layout {
  diagrams: List<Diagram>,
  height: F64,
  force_rows: List<Int?>,
  places: List<PlaceLabel>,
}

pub fn Layout.plain(beam: Beam, frames: [Frame]) -> Layout {
  Layout {
    diagrams: [:bending(BendingDiagram(beam, frames))],
    height: plain_height,
    force_rows: force_rows(beam, _ => force_width),
    places: place_labels(beam, _ => place_width),
  }
}

pub fn Layout.with_shear(beam: Beam, frames: [Frame]) -> Layout {
  var widest = List.filled(beam.supports.size, force_width)
  for frame in frames {
    for i, newtons in frame.rest.forces.newtons() {
      widest[i] = max(widest[i], figure_width(wording.force(newtons)))
    }
  }

  Layout {
    diagrams: [:bending(BendingDiagram(beam, frames)), :shear(ShearDiagram(beam, frames))],
    height: plain_height + shear_diagram.height,
    force_rows: force_rows(beam, i => widest[i]),
    places: place_labels(beam, at => max(figure_width(wording.metres(at)), place_width)),
  }
}

// This guesses the width of a number and its unit, with a little space beside it.
fn figure_width(label: Str) -> F64 {
  4.0 + label.char_list().sum(c => if c is ' ' | '.' | 'l' { 4.0 } else { 7.5 })
}

// `width_of` is given the number of a support.
fn force_rows(beam: Beam, width_of: fn(Int) -> F64) -> List<Int?> {
  spots = List.filled_by(beam.supports.size, i => Label {
    x: canvas.x_of(beam, F64(beam.supports[i].at)),
    width: width_of(i),
  })

  canvas.label_rows(spots, 3)
}

// Returns the ends and the supports that there's room to label. `width_at` is given a place.
fn place_labels(beam: Beam, width_at: fn(Int) -> F64) -> List<PlaceLabel> {
  places = statics.corners(beam, [])
  spots = places.map(at => Label { x: canvas.x_of(beam, F64(at)), width: width_at(at) })
  var labels = List<PlaceLabel>()
  for i, row in canvas.label_rows(spots, 2) {
    labels.push(PlaceLabel { at: places[i], row: row else continue })
  }

  labels
}
