// Where the walkers are at each moment. A moment is named by its `lead`, which is the leader's
// place in millimetres, and goes on growing after the leader has stepped off.
import ./scene { Scene, Walker }
import ./statics { Load }

// A walker at either very end is on the beam.
pub fn loads_at(scene: Scene, lead: Int) -> List<Load> {
  claim are_the_walkers(scene, lead, result)

  scene.walkers
    .filter(walker => walker.behind <= lead <= walker.behind + scene.beam.length)
    .map(walker => Load { at: lead - walker.behind, weight: walker.weight })
}

// Returns the lead at which the last walker reaches the right end.
pub fn end_of_walk(scene: Scene) -> Int {
  claim every walker in scene.walkers { result - walker.behind >= scene.beam.length }
  claim any walker in scene.walkers { result - walker.behind == scene.beam.length }

  scene.walkers[scene.walkers.size - 1].behind + scene.beam.length
}

// Each place on the beam bears the weight of just the walkers who have come that far, and so the
// loads have the same total and the same moment as the walkers.
pub spec fn are_the_walkers(scene: Scene, lead: Int, loads: [Load]) -> Bool {
  (every load in loads { load.at <= scene.beam.length })
    and (every place in 0..=scene.beam.length {
      loads.sum(load => if load.at == place { load.weight } else { 0 })
        == scene.walkers.sum(walker => if lead - walker.behind == place {
          walker.weight
        } else {
          0
        })
    })
    and loads.sum(load => load.weight) == weight_on_beam(scene, lead)
    and loads.sum(load => load.weight * load.at) == moment_on_beam(scene, lead)
}

pub spec fn is_on_beam(scene: Scene, walker: Walker, lead: Int) -> Bool {
  0 <= lead - walker.behind <= scene.beam.length
}

pub spec fn weight_on_beam(scene: Scene, lead: Int) -> Int {
  scene.walkers.sum(walker => if is_on_beam(scene, walker, lead) { walker.weight } else { 0 })
}

// This is about the left end.
pub spec fn moment_on_beam(scene: Scene, lead: Int) -> Int {
  scene.walkers.sum(walker => {
    if is_on_beam(scene, walker, lead) { walker.weight * (lead - walker.behind) } else { 0 }
  })
}
