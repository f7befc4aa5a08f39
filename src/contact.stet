// Finds which supports the beam rests on.
//
// It isn't enough to release each support that would pull, because the beam may then sink through
// one that it left earlier. So this mends one fault at a time, always the leftmost. That's the
// criss-cross method for a linear complementarity problem, whose order keeps it from cycling.
import ./elastic { Holding }
import ./scene { Beam }
import ./statics { Forces, Load }

// `is_lifted` says of each support whether there's a gap above it.
pub data Rest { forces: Forces, holding: Holding, is_lifted: List<Bool> }

pub fn all_supports(beam: Beam) -> Holding { List.filled_by(beam.supports.size, i => i) }

// `start` is a first guess, such as the last frame's answer. It has to have every fastened support.
pub fn settle(beam: Beam, loads: [Load], start: Holding) -> Rest {
  require statics.tipping(beam, loads) is none
  claim statics.holds_up(beam, loads, result.forces)

  places = beam.supports.map(support => support.at)
  var holding: Holding = copy start
  loop {
    forces = elastic.forces_when_held(beam, loads, holding)
    gaps = elastic.heights(beam, loads, forces, holding, places).map(height => height.sign())
    faulty = first_fault(forces, gaps)
      else return Rest { forces, holding, is_lifted: gaps.map(gap => gap > 0) }

    holding = if holding.has(faulty) { released(holding, faulty) } else { engaged(holding, faulty) }
  }
}

// Returns the first support that pulls without being fastened, or that the beam has sunk through.
fn first_fault(forces: Forces, gaps: [Int]) -> Int? {
  claim if result is none { statics.only_fastened_pull(forces) }

  for i, reaction in forces.reactions {
    pulls = reaction.force.sign() < 0 and not reaction.support.is_fastened
    if pulls or gaps[i] < 0 { return i }
  }

  none
}

fn engaged(holding: [Int], index: Int) -> Holding { (holding + [index]).sorted() }

fn released(holding: Holding, index: Int) -> Holding {
  others = holding.filter(each => each != index)
  [pivot] = others else return others

  // One support can't hold the beam, which turns about it onto a support on its other side. There
  // is one, since the beam doesn't tip. The method changes the later of two supports first, so on
  // the right the new one is engaged, and the old one is released on a later turn if it still
  // pulls.
  if index > pivot { engaged(others, 0) } else { engaged(holding, pivot + 1) }
}
