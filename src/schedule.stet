// Which moments of the walk are frames, if the beam never tips. If it does, crossing.stet stops a
// millimetre before that.
import ./procession
import ./scene { Scene, Walker }

part proofs/schedule

// A moment is a frame if any walker is taking a step on the beam, is stepping on or off, or is over
// a support.
spec fn is_frame(scene: Scene, lead: Int) -> Bool {
  any walker in scene.walkers {
    is_at_step(scene, walker, lead)
      or is_at_end(scene, walker, lead)
      or is_over_support(scene, walker, lead)
  }
}

// Steps are counted from the leader's start, so all the walkers take them together.
spec fn is_at_step(scene: Scene, walker: Walker, lead: Int) -> Bool {
  procession.is_on_beam(scene, walker, lead) and lead % scene.step == 0
}

// This is the millimetre on each side of a stepping on or off. Between those, the load's centre
// moves steadily one way, so however long the step is, it can't jump over a tipping.
spec fn is_at_end(scene: Scene, walker: Walker, lead: Int) -> Bool {
  at = lead - walker.behind
  at == -1 or at == 0 or at == scene.beam.length or at == scene.beam.length + 1
}

// The shear peaks here.
spec fn is_over_support(scene: Scene, walker: Walker, lead: Int) -> Bool {
  any support in scene.beam.supports { support.at == lead - walker.behind }
}

// `leads` has every frame and nothing else, in order from the empty beam.
pub spec fn are_the_frames(scene: Scene, leads: [Int]) -> Bool {
  fits_in_an_int(scene)
    and leads.first() == -1
    and (every i in 1..leads.size { leads[i - 1] < leads[i] })
    and every lead: Int { leads.has(lead) == is_frame(scene, lead) }
}

// Without this, `every lead: Int` would say nothing of the frames at the end of a huge walk.
spec fn fits_in_an_int(scene: Scene) -> Bool {
  every walker in scene.walkers { walker.behind + scene.beam.length + 1 <= Int.max_value() }
}

pub fn leads(scene: Scene) -> List<Int> {
  claim are_the_frames(scene, result)

  var found = Set.of(at_steps(scene) + at_ends(scene))
  for i in 0..scene.walkers.size {
    invariant are_found(scene, i, found.keys())

    found.extend(over_supports(scene, i))
  }

  all = found.keys().sorted()
  prove is_at_end(scene, scene.walkers[0], -1)
  prove all.has(-1)
  prove every lead in all { lead >= -1 }
  prove every i in 0..all.size { all[0] <= all[i] }
  all
}

// This is quick however many frames there are. It counts the steps before it lists any. Walkers can
// pass supports millions of times, so it lists those last, and only until it's over the limit.
pub fn has_more_frames_than(scene: Scene, limit: Int) -> Bool {
  claim if leads(scene) returns all { result == (all.size > limit) }
  claim if not result { leads(scene).size <= limit }

  if step_count(scene) > limit { return true }
  var found = Set.of(at_steps(scene) + at_ends(scene))
  for i in 0..scene.walkers.size {
    invariant are_found(scene, i, found.keys())

    if found.size > limit {
      proof no_more_than_all(scene, i, found.keys())
      return true
    }

    found.extend(over_supports(scene, i))
  }

  proof no_more_than_all(scene, scene.walkers.size, found.keys())
  proof no_fewer_than_all(scene, found.keys())
  found.size > limit
}

fn at_steps(scene: Scene) -> List<Int> {
  claim every lead: Int {
    result.has(lead) == any walker in scene.walkers { is_at_step(scene, walker, lead) }
  }

  var found = List<Int>()
  for i, walker in scene.walkers {
    invariant every j in 0..i { has_each_step(scene, scene.walkers[j], found) }
    invariant every lead in found {
      any other in scene.walkers { is_at_step(scene, other, lead) }
    }

    (from, to) = steps_in_front(scene, i)
    for step in from..to { found.push(step * scene.step) }

    // A step that was skipped here is one that the walker ahead was on the beam for.
    prove every count: Int {
      if procession.is_on_beam(scene, walker, count * scene.step) {
        count < to
          and if count < from {
            i > 0 and procession.is_on_beam(scene, scene.walkers[i - 1], count * scene.step)
          }
      }
    }
  }

  prove every lead: Int {
    every walker in scene.walkers {
      if is_at_step(scene, walker, lead) { found.has(lead) }
    }
  } by {
    step_is_listed(scene, walker, found, lead)
  }

  found
}

// Returns the range of steps at which the walker numbered `index` is the foremost on the beam.
fn steps_in_front(scene: Scene, index: Int) -> (Int, Int) {
  on = scene.walkers[index].behind
  ahead_is_off = if index == 0 {
    0
  } else {
    scene.walkers[index - 1].behind + scene.beam.length + 1
  }

  (max(on, ahead_is_off).ceil_div(scene.step), (on + scene.beam.length) / scene.step + 1)
}

fn at_ends(scene: Scene) -> List<Int> {
  claim fits_in_an_int(scene)
  claim every lead: Int {
    result.has(lead) == any walker in scene.walkers { is_at_end(scene, walker, lead) }
  }

  var found = List<Int>()
  for walker in scene.walkers {
    (on, off) = (walker.behind, walker.behind + scene.beam.length)
    found.extend([on - 1, on, off, off + 1])
  }

  found
}

// Returns the moments that the walker numbered `index` adds by being over a support. One who's
// level with the walker ahead adds none. Listing them again would be slow for a large crowd, and
// the limit wouldn't stop it, since the frames wouldn't grow.
fn over_supports(scene: Scene, index: Int) -> List<Int> {
  behind = scene.walkers[index].behind
  if index > 0 and behind == scene.walkers[index - 1].behind { return [] }
  scene.beam.supports.map(support => behind + support.at)
}

// Returns how many of the frames are at a multiple of the step, with someone on the beam.
fn step_count(scene: Scene) -> Int {
  claim every found: [Int] {
    if are_the_frames(scene, found) { result <= found.size }
  }

  var steps = 0
  for i in 0..scene.walkers.size {
    invariant every found: [Int] {
      if are_the_frames(scene, found) { steps <= frames_ahead(scene, found, i) }
    }

    (from, to) = steps_in_front(scene, i)
    prove every found: [Int] {
      if are_the_frames(scene, found) {
        frames_ahead(scene, found, i) + (to - from) <= frames_ahead(scene, found, i + 1)
      }
    } by {
      walker_adds_frames(scene, found, i, from, to)
    }

    steps += to - from
  }

  steps
}
