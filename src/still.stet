// Solves any one moment of a crossing, which may fall between its frames.
import ./contact
import ./crossing { Crossing, Frame }
import ./scene { Millimetres, Scene }
import ./tipping { Tip }

pub type Still = standing(Frame) | tipped(lead: Int, tip: Tip)

// A beam that has tipped stays down, even if it could stand with the walkers at `lead`.
pub fn Still.at(scene: Scene, crossed: Crossing, lead: Millimetres) -> Still {
  proved require tipping.is_first_tipping(scene, crossed.tip)
  claim if result is :standing(frame) { frame.lead == lead and crossing.stands(scene, frame) }
  claim if result is :tipped(asked, tip) {
    asked == lead and tip.lead <= lead and tipping.is_first_tipping(scene, tip)
  }

  // No forces are given for a beam that has already gone over, however briefly it was off balance.
  claim every earlier in -1..=lead {
    if tipping.tips_at(scene, earlier) { result is :tipped(_, _) }
  }

  if crossed.tip is some(tip) and tip.lead <= lead { return :tipped(lead, tip) }
  :standing(crossing.solve(scene, lead, contact.all_supports(scene.beam)))
}
