// Finds the table's figures: the worst that each of its places has in any frame, exactly.
import ./bending
import ./crossing { Frame }
import ./fraction { Fraction }
import ./scene { Beam, Millimetres }
import ./shear

const parts_per_span = 10

// `size` is in µN·mm or µN, and the frame numbered `index` is the earliest that has it.
pub data Worst { size: Fraction, index: Int }

// A side is none if it never happens. Sagging and pushing are positive.
pub data Worsts { positive: Worst?, negative: Worst? }

pub data Row { at: Millimetres, bending: Worsts, shear: Worsts, support: Worsts? }

// Cuts each span and overhang into equal parts, to the nearest millimetre with halves to the right.
fn places(beam: Beam) -> List<Millimetres> {
  var found: List<Millimetres> = [0], from = 0
  for to in beam.supports.map(support => support.at) + [beam.length] {
    for count in 1..=parts_per_span {
      found.push(from + Int((i128(to - from) * count + parts_per_span / 2) / parts_per_span))
    }

    from = to
  }

  found.dedup()
  found
}

// A beam with no frames has no rows.
pub fn rows(beam: Beam, frames: [Frame]) -> List<Row> {
  if frames.is_empty() { return [] }
  places(beam).map(at => Row {
    at,
    bending: bending_at(beam, frames, at),
    shear: shear_at(beam, frames, at),
    support: beam.supports
      .find_where(each => each.at == at)
      .map(number => force_of(frames, number)),
  })
}

fn bending_at(beam: Beam, frames: [Frame], at: Millimetres) -> Worsts {
  moments = frames.map(frame => bending.moment_at(beam, frame.loads, frame.rest.forces, at))
  Worsts { positive: furthest(moments, 1), negative: furthest(moments, -1) }
}

fn shear_at(beam: Beam, frames: [Frame], at: Millimetres) -> Worsts {
  jumps = frames.map(frame => shear.jump_at(beam, frame.loads, frame.rest.forces, at))
  Worsts {
    positive: furthest(jumps.map(jump => jump.greatest), 1),
    negative: furthest(jumps.map(jump => jump.least), -1),
  }
}

fn force_of(frames: [Frame], support: Int) -> Worsts {
  forces = frames.map(frame => Fraction {
    numerator: frame.rest.forces.reactions[support].force,
    denominator: frame.rest.forces.denominator,
  })

  Worsts { positive: furthest(forces, 1), negative: furthest(forces, -1) }
}

// Returns the largest of the values that have this sign, and the first if several tie.
fn furthest(values: [Fraction], sign: Int) -> Worst? {
  var worst: Worst? = none
  for index, value in values {
    if value.sign() != sign { continue }
    if worst is some(so_far) and not value.exceeds_in_size(so_far.size) { continue }
    worst = Worst { size: value.abs(), index }
  }

  worst
}
