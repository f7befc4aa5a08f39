// Finds the first whole millimetre of the walk at which the beam can't stand, if there is one.
import ./procession
import ./scene { Scene }
import ./schedule
import ./statics { Side }

part proofs/tipping

pub data Tip { lead: Int, side: Side }

fn tip_at(scene: Scene, lead: Int) -> Tip? {
  side = try statics.tipping(scene.beam, procession.loads_at(scene, lead))
  Tip { lead, side }
}

// Finds the first of `leads` at which the beam tips, and then closes in on the millimetre by
// halving the way back to the one before.
pub fn first_tipping(scene: Scene, leads: [Int]) -> Tip? {
  proved require schedule.are_the_frames(scene, leads)
  claim is_first_tipping(scene, result)
  claim if result is some(tip) { leads.any(lead => tip.lead <= lead) }

  for i, lead in leads {
    // The beam has stood in every frame so far.
    invariant every j in 0..i { not tips_at(scene, leads[j]) }

    var tip = tip_at(scene, lead) else continue
    if i == 0 { return tip }
    var standing = leads[i - 1]
    proof no_tipping_is_missed(scene, leads, i)
    while standing + 1 < tip.lead {
      invariant leads[i - 1] <= standing < tip.lead <= lead
      invariant tips_to(scene, tip.lead, tip.side)

      // It has stood at every millimetre, and not just at those that were tried.
      invariant stands_until(scene, standing)

      middle = standing + (tip.lead - standing) / 2
      proof stands_between(scene, leads, i, standing, middle)
      if tip_at(scene, middle) is some(earlier) { tip = earlier } else { standing = middle }
    }

    return tip
  }

  proof no_tipping_is_missed(scene, leads, leads.size)
  none
}

pub spec fn tips_to(scene: Scene, lead: Int, side: Side) -> Bool {
  statics.goes_down(
    scene.beam,
    side,
    procession.weight_on_beam(scene, lead),
    procession.moment_on_beam(scene, lead),
  )
}

pub spec fn tips_at(scene: Scene, lead: Int) -> Bool {
  tips_to(scene, lead, :left) or tips_to(scene, lead, :right)
}

// The beam goes down on the side and at the millimetre that are named, and stands at every
// millimetre of the walk before that. If none is named, it always stands.
pub spec fn is_first_tipping(scene: Scene, tip: Tip?) -> Bool {
  (if tip is some(named) { named.lead >= -1 and tips_to(scene, named.lead, named.side) })
    and every lead: Int {
      if lead >= -1 and tips_at(scene, lead) { tip is some(named) and named.lead <= lead }
    }
}

// Whether the beam tips, when, and to which side are the same for any two steps.
pub proof fn tipping_ignores_the_step(scene: Scene, other: Scene, tip: Tip?, other_tip: Tip?) {
  require scene.beam == other.beam, scene.walkers == other.walkers
  require is_first_tipping(scene, tip), is_first_tipping(other, other_tip)
  claim tip == other_tip

  if tip is some(named) { tips_alike(scene, other, named.lead) }
}
