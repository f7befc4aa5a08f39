// Finds which supports the beam rests on.
//
// It isn't enough to release each support that would pull, because the beam may then sink through
// one that it left earlier. The true forces are those with the least bending energy among all that
// balance and don't pull, and this is the active-set method for finding them. Once it has such
// forces it never raises their energy, which keeps it from going round in circles.
import ./elastic { Holding }
import ./fraction { Fraction }
import ./scene { Beam }
import ./statics { Forces, Load }

// `is_lifted` says of each support whether there's a gap above it.
pub data Rest { forces: Forces, holding: Holding, is_lifted: List<Bool> }

pub fn all_supports(beam: Beam) -> Holding { List.filled_by(beam.supports.size, i => i) }

// `start` is a first guess, such as the last frame's answer. It has to have every fastened support.
pub fn settle(beam: Beam, loads: [Load], start: Holding) -> Rest {
  require statics.tipping(beam, loads) is none
  claim statics.holds_up(beam, loads, result.forces)
  claim rests_on_supports(beam, loads, result)

  places = beam.supports.map(support => support.at)
  var holding: Holding = copy start
  var allowed: List<Fraction>? = none  // The best forces so far that balance and don't pull.
  loop {
    forces = elastic.forces_when_held(beam, loads, holding)
    if forces.reactions.find_where(reaction => reaction.pulls_loose()) is some(first) {
      index = if edit allowed is some(eased) { ease_toward(edit eased, forces) } else { first }
      holding = released(beam, holding, index)
      continue
    }

    gaps = elastic.heights(beam, loads, forces, holding, places)
    sunk = deepest(gaps) else {
      is_lifted = gaps.map(gap => gap.sign() > 0)
      if not may_have_left(forces, is_lifted) {
        panic("the beam touches the supports that hold it")
      }

      return Rest { forces, holding, is_lifted }
    }

    allowed = as_fractions(forces)
    holding = engaged(holding, sunk)
  }
}

// Bent by these forces, and set down on two of its supports, the beam is below none of them. It's
// above just those that are said to be lifted off, and they aren't fastened and carry nothing.
pub spec fn rests_on_supports(beam: Beam, loads: [Load], rest: Rest) -> Bool {
  left = beam.supports.get(rest.holding[0]) else return false
  right = beam.supports.get(rest.holding[rest.holding.size - 1]) else return false
  left.at < right.at
    and rest.is_lifted.size == beam.supports.size
    and rest.forces.reactions.size == beam.supports.size
    and every i, support in beam.supports {
      gap = elastic.scaled_height(beam, loads, rest.forces, left.at, right.at, support.at)
      gap >= 0
        and rest.is_lifted[i] == (gap > 0)
        and if gap > 0 {
          not support.is_fastened and rest.forces.reactions[i].force.value() == 0
        }
    }
}

// Checks that each support that the beam has left is unfastened, and carries nothing. The
// three-moment equations aren't proved, so this is what keeps a slip in them out of the picture.
fn may_have_left(forces: Forces, is_lifted: [Bool]) -> Bool {
  claim if result {
    every i, reaction in forces.reactions {
      if is_lifted.get(i) == true {
        not reaction.support.is_fastened and reaction.force.value() == 0
      }
    }
  }

  for i, reaction in forces.reactions {
    if is_lifted[i] and (reaction.support.is_fastened or not reaction.force.is_zero()) {
      return false
    }
  }

  true
}

// Returns the support that the beam has sunk furthest through, if there's any.
fn deepest(gaps: [Fraction]) -> Int? {
  claim if result is some(i) {
    gaps[i].sign() < 0
  } else {
    every gap in gaps { gap.numerator.value() >= 0 }
  }

  var lowest = 0
  for i, gap in gaps {
    invariant if any j in 0..i { gaps[j].numerator.value() < 0 } {
      gaps[lowest].numerator.value() < 0
    }

    if gap.compare(gaps[lowest]) < 0 { lowest = i }
  }

  if gaps[lowest].sign() < 0 { lowest } else { none }
}

// Moves `allowed` toward `target` until an unfastened support's force runs out, and returns which.
fn ease_toward(edit allowed: List<Fraction>, target: Forces) -> Int {
  wanted = as_fractions(target)
  var first: (Int, Fraction)? = none
  for i, reaction in target.reactions {
    if not reaction.pulls_loose() { continue }
    part = allowed[i].div(allowed[i].sub(wanted[i]))
    if first is some((_, least)) and least.compare(part) <= 0 { continue }
    first = (i, part)
  }

  (index, way) = first else panic("a support pulls in the target")
  for i, edit force in allowed { force = force.sub(force.sub(wanted[i]).mul(way)) }
  index
}

fn as_fractions(forces: Forces) -> List<Fraction> {
  forces.reactions.map(each => Fraction { numerator: each.force, denominator: forces.denominator })
}

fn engaged(holding: [Int], index: Int) -> Holding { (holding + [index]).sorted() }

fn released(beam: Beam, holding: Holding, index: Int) -> Holding {
  others = holding.filter(each => each != index)
  [pivot] = others else return others

  // One support can't hold the beam, so it rocks over onto the furthest on the other side. There is
  // one, since the beam doesn't tip.
  engaged(others, if index > pivot { 0 } else { beam.supports.size - 1 })
}
