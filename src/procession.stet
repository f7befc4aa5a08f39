// Where the walkers are in each frame. A frame is named by its `lead`, which is the leader's place
// in millimetres, and goes on growing after the leader has stepped off.
import ./scene { Scene }
import ./statics { Load }

// A walker at either very end is on the beam.
pub fn loads_at(scene: Scene, lead: Int) -> List<Load> {
  scene.walkers
    .filter(walker => walker.behind <= lead <= walker.behind + scene.beam.length)
    .map(walker => Load { at: lead - walker.behind, weight: walker.weight })
}

// Returns, in order, each multiple of the step at which someone is on the beam, and the millimetres
// on both sides of each stepping on or off. Between those, the load's centre moves steadily one
// way, so however long the step is, it can't jump over a tipping.
pub fn leads(scene: Scene) -> List<Int> {
  var found = List<Int>(), next_step = 0
  for walker in scene.walkers {
    on = walker.behind
    off = on + scene.beam.length
    found.extend([on - 1, on, off, off + 1])
    last_step = off / scene.step
    for step in max(next_step, on.ceil_div(scene.step))..=last_step {
      found.push(step * scene.step)
    }

    next_step = last_step + 1
  }

  found.sort()
  found.dedup()
  found
}
