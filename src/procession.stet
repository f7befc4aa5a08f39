// Where the walkers are in each frame. A frame is named by its `lead`, which is the leader's place
// in millimetres, and goes on growing after the leader has stepped off.
import ./scene { Scene, Walker }
import ./statics { Load }

part proofs/procession

// A walker at either very end is on the beam.
pub fn loads_at(scene: Scene, lead: Int) -> List<Load> {
  claim are_the_walkers(scene, lead, result)

  scene.walkers
    .filter(walker => walker.behind <= lead <= walker.behind + scene.beam.length)
    .map(walker => Load { at: lead - walker.behind, weight: walker.weight })
}

// Returns the lead at which the last walker reaches the right end.
pub fn end_of_walk(scene: Scene) -> Int {
  claim every walker in scene.walkers { result - walker.behind >= scene.beam.length }
  claim any walker in scene.walkers { result - walker.behind == scene.beam.length }

  scene.walkers[scene.walkers.size - 1].behind + scene.beam.length
}

// Each place on the beam bears the weight of just the walkers who have come that far, and so the
// loads have the same total and the same moment as the walkers.
pub spec fn are_the_walkers(scene: Scene, lead: Int, loads: [Load]) -> Bool {
  (every load in loads { load.at <= scene.beam.length })
    and (every place in 0..=scene.beam.length {
      loads.sum(load => if load.at == place { load.weight } else { 0 })
        == scene.walkers.sum(walker => if lead - walker.behind == place {
          walker.weight
        } else {
          0
        })
    })
    and loads.sum(load => load.weight) == weight_on_beam(scene, lead)
    and loads.sum(load => load.weight * load.at) == moment_on_beam(scene, lead)
}

pub spec fn is_on_beam(scene: Scene, walker: Walker, lead: Int) -> Bool {
  0 <= lead - walker.behind <= scene.beam.length
}

pub spec fn weight_on_beam(scene: Scene, lead: Int) -> Int {
  scene.walkers.sum(walker => if is_on_beam(scene, walker, lead) { walker.weight } else { 0 })
}

// This is about the left end.
pub spec fn moment_on_beam(scene: Scene, lead: Int) -> Int {
  scene.walkers.sum(walker => {
    if is_on_beam(scene, walker, lead) { walker.weight * (lead - walker.behind) } else { 0 }
  })
}

// Returns the lead of every frame, in order.
pub fn leads(scene: Scene) -> List<Int> {
  claim covers_the_walk(scene, result) and passes_each_support(scene, result)
  claim are_frames(scene, result)

  found = gather_leads(scene, limit: none).keys().sorted()
  prove has_stepping_on_and_off(scene, scene.walkers[0], found)
  prove every lead in found { lead >= -1 }
  prove every i in 0..found.size { found[0] <= found[i] }
  found
}

// Adds each moment with a walker over a support, where the shear peaks. There can be millions, so
// this stops once it has more than `limit` leads.
fn gather_leads(scene: Scene, limit: Int?) -> Set<Int> {
  claim are_frames(scene, result.keys())
  claim has_steps_and_ends(scene, result.keys())
  claim passes_each_support(scene, result.keys()) or (limit is some(most) and result.size > most)

  var found = Set.of(steps_and_ends(scene))
  for i, walker in scene.walkers {
    invariant are_frames(scene, found.keys()) and has_steps_and_ends(scene, found.keys())
    invariant every j in 0..i { has_each_support(scene, scene.walkers[j], found.keys()) }

    if limit is some(most) and found.size > most { break }
    if i > 0 and walker.behind == scene.walkers[i - 1].behind { continue }
    spec before = found.keys()
    found.extend(scene.beam.supports.map(support => walker.behind + support.at))
    prove every lead in before { found.keys().has(lead) }
    prove has_each_support(scene, walker, found.keys())
  }

  found
}

// Returns each multiple of the step at which someone is on the beam, and the millimetres on both
// sides of each stepping on or off. Between those, the load's centre moves steadily one way, so
// however long the step is, it can't jump over a tipping.
fn steps_and_ends(scene: Scene) -> List<Int> {
  claim has_steps_and_ends(scene, result) and are_frames(scene, result)

  var found = List<Int>()
  for i, walker in scene.walkers {
    invariant every j in 0..i { has_stepping_on_and_off(scene, scene.walkers[j], found) }
    invariant every j in 0..i { has_each_step(scene, scene.walkers[j], found) }
    invariant every lead in found {
      any other in scene.walkers { is_frame_of(scene, other, lead) }
    }

    on = walker.behind
    off = on + scene.beam.length
    found.extend([on - 1, on, off, off + 1])
    (from, to) = steps_in_front(scene, i)
    for step in from..to {
      invariant every count in from..step { found.has(count * scene.step) }

      found.push(step * scene.step)
    }

    // A step that was skipped here is one that the walker ahead was on the beam for.
    prove every count: Int {
      if is_on_beam(scene, walker, count * scene.step) {
        count < to
          and if count < from {
            i > 0 and is_on_beam(scene, scene.walkers[i - 1], count * scene.step)
          }
      }
    }
  }

  found
}

// Returns the range of steps at which the walker numbered `index` is the foremost on the beam.
fn steps_in_front(scene: Scene, index: Int) -> (Int, Int) {
  on = scene.walkers[index].behind
  ahead_is_off = if index == 0 {
    0
  } else {
    scene.walkers[index - 1].behind + scene.beam.length + 1
  }

  (max(on, ahead_is_off).ceil_div(scene.step), (on + scene.beam.length) / scene.step + 1)
}

// This counts the steps before it lists any, so it's quick however many there are.
pub fn has_more_frames_than(scene: Scene, limit: Int) -> Bool {
  claim if leads(scene) returns all { result == (all.size > limit) }
  claim if not result { leads(scene).size <= limit }

  if step_count(scene) > limit { return true }
  found = gather_leads(scene, limit)
  prove every all: [Int] {
    if covers_the_walk(scene, all) and passes_each_support(scene, all) and are_frames(scene, all) {
      (found.size > limit) == (all.size > limit)
    }
  } by {
    leads_are_distinct(all)
    no_more_than_all(scene, found.keys(), all)
    if found.size <= limit { no_more_than_all(scene, all, found.keys()) }
  }

  found.size > limit
}

// Returns how many of the frames are at a multiple of the step, with someone on the beam.
fn step_count(scene: Scene) -> Int {
  claim every found: [Int] {
    if covers_the_walk(scene, found) { result <= found.size }
  }

  var steps = 0
  for i in 0..scene.walkers.size {
    invariant every found: [Int] {
      if covers_the_walk(scene, found) { steps <= frames_ahead(scene, found, i) }
    }

    (from, to) = steps_in_front(scene, i)
    prove every found: [Int] {
      if covers_the_walk(scene, found) {
        frames_ahead(scene, found, i) + (to - from) <= frames_ahead(scene, found, i + 1)
      }
    } by {
      walker_adds_frames(scene, found, i, from, to)
    }

    steps += to - from
  }

  steps
}

pub spec fn covers_the_walk(scene: Scene, leads: [Int]) -> Bool {
  leads.first() == -1
    and (every i in 1..leads.size { leads[i - 1] < leads[i] })
    and has_steps_and_ends(scene, leads)
}

spec fn has_steps_and_ends(scene: Scene, leads: [Int]) -> Bool {
  (every walker in scene.walkers { has_stepping_on_and_off(scene, walker, leads) })
    and every walker in scene.walkers { has_each_step(scene, walker, leads) }
}

pub spec fn passes_each_support(scene: Scene, leads: [Int]) -> Bool {
  every walker in scene.walkers { has_each_support(scene, walker, leads) }
}

spec fn has_stepping_on_and_off(scene: Scene, walker: Walker, leads: [Int]) -> Bool {
  last = walker.behind + scene.beam.length
  leads.has(walker.behind - 1)
    and leads.has(walker.behind)
    and leads.has(last)
    and leads.has(last + 1)
}

spec fn has_each_step(scene: Scene, walker: Walker, leads: [Int]) -> Bool {
  every count: Int {
    if is_on_beam(scene, walker, count * scene.step) { leads.has(count * scene.step) }
  }
}

spec fn has_each_support(scene: Scene, walker: Walker, leads: [Int]) -> Bool {
  every support in scene.beam.supports { leads.has(walker.behind + support.at) }
}

spec fn are_frames(scene: Scene, leads: [Int]) -> Bool {
  every lead in leads {
    any walker in scene.walkers { is_frame_of(scene, walker, lead) }
  }
}

spec fn is_frame_of(scene: Scene, walker: Walker, lead: Int) -> Bool {
  at = lead - walker.behind
  at == -1
    or at == 0
    or at == scene.beam.length
    or at == scene.beam.length + 1
    or (is_on_beam(scene, walker, lead) and lead % scene.step == 0)
    or any support in scene.beam.supports { support.at == at }
}
