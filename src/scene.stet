// What the lecturer describes: a beam, its supports and the walkers who cross it.
//
// Lengths and weights are whole numbers of small units, so that the statics can be exact. Places
// are measured from the left end of the beam, and the walkers go from left to right.

pub type Millimetres = Int where it >= 0
pub type Micronewtons = Int where it >= 0

// This only changes how the beam is drawn.
pub type Kind = plank | ladder

// A fastened support can pull as well as push. Neither kind stops the beam from turning.
pub data Support { at: Millimetres, is_fastened: Bool = false }

// The beam's weight and stiffness are the same all along it. Its supports are in order.
pub data Beam { kind: Kind, length: Millimetres, weight: Micronewtons, supports: List<Support> }
  where length > 0
    and supports.size >= 2
    and (every support in supports { support.at <= length })
    and every i in 1..supports.size { supports[i - 1].at < supports[i].at }

// Returns the length of the longest span or overhang.
pub fn Beam.longest_stretch(self) -> Int {
  var longest = 0, from = 0
  for support in @supports {
    longest = max(longest, support.at - from)
    from = support.at
  }

  max(longest, @length - from)
}

// `behind` is the distance back from the leader, and `weight_label` is the weight as it was
// written.
pub data Walker { name: Text, weight: Micronewtons, weight_label: Text, behind: Millimetres }

// The walkers are in order, from the leader back. They advance by `step` from frame to frame.
pub data Scene {
  title: Text,
  beam: Beam,
  walkers: List<Walker>,
  step: Millimetres,
  is_step_given: Bool = true,
}
  where step > 0
    and walkers.size > 0
    and walkers[0].behind == 0
    and every i in 1..walkers.size { walkers[i - 1].behind <= walkers[i].behind }

// A step that the program chose is never called long, even on a beam of a few millimetres.
pub fn Scene.has_long_step(self) -> Bool { @is_step_given and @step > @beam.longest_stretch() / 10 }
