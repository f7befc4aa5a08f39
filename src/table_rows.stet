// Finds the table's rows: the worst that each of its places has in any frame, exactly.
import ./bending
import ./crossing { Frame }
import ./fraction { Fraction }
import ./scene { Beam, Millimetres }
import ./shear { Cut }

part proofs/table_rows

const parts_per_span = 10

// `size` is in µN·mm or µN, and the frame numbered `index` is the earliest that has it.
pub data Worst { size: Fraction, index: Int }

// A side is none if it never happens. Sagging and pushing are positive.
pub data Worsts { positive: Worst?, negative: Worst? }

pub data Row { at: Millimetres, bending: Worsts, shear: Worsts, support: Worsts? }

// Cuts each span and overhang into equal parts, to the nearest millimetre with halves to the right.
fn places(beam: Beam) -> List<Millimetres> {
  claim every at in result { at <= beam.length }

  var found: List<Millimetres> = [0], from = 0
  for to in beam.supports.map(support => support.at) + [beam.length] {
    for count in 1..=parts_per_span {
      found.push(from + Int((i128(to - from) * count + parts_per_span / 2) / parts_per_span))
    }

    from = to
  }

  found.dedup()
  found
}

// A beam with no frames has no rows.
pub fn rows(beam: Beam, frames: [Frame]) -> List<Row> {
  claim every row in result { is_true_row(beam, frames, row) }
  claim if not frames.is_empty() { result.map(row => row.at) == places(beam) }

  if frames.is_empty() { return [] }
  places(beam).map(at => row_at(beam, frames, at))
}

fn row_at(beam: Beam, frames: [Frame], at: Millimetres) -> Row {
  proved require at <= beam.length
  claim result.at == at and is_true_row(beam, frames, result)

  var support: Worsts? = none
  if beam.supports.find_where(each => each.at == at) is some(number) {
    support = force_of(beam, frames, at, number)
  }

  Row { at, bending: bending_at(beam, frames, at), shear: shear_at(beam, frames, at), support }
}

fn bending_at(beam: Beam, frames: [Frame], at: Millimetres) -> Worsts {
  proved require at <= beam.length
  claim are_worsts(beam, frames, at, :bending, result)

  moments = frames.map(frame => bending.moment_at(beam, frame.loads, frame.rest.forces, at))
  worsts = Worsts { positive: furthest(moments, 1), negative: furthest(moments, -1) }
  proof one_value_is_worst(beam, frames, at, :bending, moments, worsts)
  worsts
}

fn shear_at(beam: Beam, frames: [Frame], at: Millimetres) -> Worsts {
  proved require at <= beam.length
  claim are_worsts(beam, frames, at, :shear, result)

  jumps = frames.map(frame => shear.jump_at(beam, frame.loads, frame.rest.forces, at))
  (greatest, least) = (jumps.map(jump => jump.greatest), jumps.map(jump => jump.least))
  worsts = Worsts { positive: furthest(greatest, 1), negative: furthest(least, -1) }
  proof furthest_is_worst(beam, frames, at, :shear, 1, greatest, worsts.positive)
  proof furthest_is_worst(beam, frames, at, :shear, -1, least, worsts.negative)
  worsts
}

fn force_of(beam: Beam, frames: [Frame], at: Millimetres, support: Int) -> Worsts {
  proved require at <= beam.length
  claim are_worsts(beam, frames, at, :force(support), result)

  forces = frames.map(frame => Fraction {
    numerator: frame.rest.forces.reactions[support].force,
    denominator: frame.rest.forces.denominator,
  })

  worsts = Worsts { positive: furthest(forces, 1), negative: furthest(forces, -1) }
  proof one_value_is_worst(beam, frames, at, :force(support), forces, worsts)
  worsts
}

// Returns the largest of the values that have this sign, and the first if several tie.
fn furthest(values: [Fraction], sign: Int) -> Worst? {
  require sign == 1 or sign == -1
  claim is_furthest(values, values.size, sign, result)

  var worst: Worst? = none
  for index, value in values {
    invariant is_furthest(values, index, sign, worst)

    if value.sign() != sign { continue }
    if worst is some(so_far) and not value.exceeds_in_size(so_far.size) { continue }
    found = Worst { size: value.abs(), index }
    proof new_furthest(values, sign, worst, found)
    worst = found
  }

  worst
}

// What follows is rule 8 of NOTES.md, for the table.
spec fn is_true_row(beam: Beam, frames: [Frame], row: Row) -> Bool {
  are_worsts(beam, frames, row.at, :bending, row.bending)
    and are_worsts(beam, frames, row.at, :shear, row.shear)
    and if row.support is some(worsts) {
      any i in 0..beam.supports.size {
        beam.supports[i].at == row.at and are_worsts(beam, frames, row.at, :force(i), worsts)
      }
    } else {
      every support in beam.supports { support.at != row.at }
    }
}

// `force` is that of the support with this number.
spec type Effect = bending | shear | force(Int)

// This gives the top and bottom of a fraction. Only the shear depends on the cut.
spec fn amount(beam: Beam, frame: Frame, at: Int, effect: Effect, cut: Cut) -> (Int, Int) {
  (loads, forces) = (frame.loads, frame.rest.forces)
  match effect {
    :bending => (bending.scaled_moment(beam, loads, forces, at, 1), bending.scale_of(beam, forces))
    :shear => (shear.scaled_shear(beam, loads, forces, at, 1, cut), shear.scale_of(beam, forces))
    :force(i) => (forces.reactions.get(i)?.force.value() else 0, forces.denominator.value())
  }
}

spec fn are_worsts(beam: Beam, frames: [Frame], at: Int, effect: Effect, worsts: Worsts) -> Bool {
  is_worst(beam, frames, at, effect, 1, worsts.positive)
    and is_worst(beam, frames, at, effect, -1, worsts.negative)
}

// No frame has worse, and the frame that's named really has it.
spec fn is_worst(
  beam: Beam,
  frames: [Frame],
  at: Int,
  effect: Effect,
  sign: Int,
  worst: Worst?,
) -> Bool {
  (every i, frame in frames {
    every cut: Cut {
      (top, bottom) = amount(beam, frame, at, effect, cut)
      if shear.is_on_beam(beam, at, 1, cut) { allows(worst, i, sign * top, bottom) }
    }
  })
    and if worst is some(named) {
      0 <= named.index < frames.size and named.size.numerator.value() > 0 and any cut: Cut {
        (top, bottom) = amount(beam, frames[named.index], at, effect, cut)
        shear.is_on_beam(beam, at, 1, cut) and fraction.is_ratio(sign * top, bottom, named.size)
      }
    }
}

// The frame numbered `index` may have `top / bottom` if that's no more than the worst, and less if
// the frame is an earlier one. If there's no worst, it can't be above zero.
spec fn allows(worst: Worst?, index: Int, top: Int, bottom: Int) -> Bool {
  named = worst else return top <= 0
  (had, limit) = (top * named.size.denominator.value(), named.size.numerator.value() * bottom)
  had < limit or (had == limit and index >= named.index)
}
