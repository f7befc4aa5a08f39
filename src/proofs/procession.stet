// Why no tipping lies between two frames. Between them nobody steps on or off, so the load's centre
// only moves to the right. A tipping to the left would then show in the earlier frame, and one to
// the right in the later.
part of procession

// If the beam stands in the first `count` frames, it stands at every millimetre up to the last of
// them. If it tips after that, there's another frame less than a step later.
pub proof fn no_tipping_is_missed(scene: Scene, leads: [Int], count: Int) {
  require covers_the_walk(scene, leads), 0 <= count <= leads.size
  require every i in 0..count { not tips_at(scene, leads[i]) }
  claim every lead: Int {
    if lead >= -1 and tips_at(scene, lead) {
      (every i in 0..count { leads[i] < lead })
        and count < leads.size
        and leads[count] < lead + scene.step
    }
  } by {
    tipping_is_seen(scene, leads, count, lead)
  }
}

proof fn tipping_is_seen(scene: Scene, leads: [Int], count: Int, lead: Int) {
  require covers_the_walk(scene, leads), 0 <= count <= leads.size
  require every i in 0..count { not tips_at(scene, leads[i]) }
  require -1 <= lead <= Int.max_value(), tips_at(scene, lead)
  claim every i in 0..count { leads[i] < lead }
  claim count < leads.size and leads[count] < lead + scene.step

  prove every i in 0..leads.size {
    every j in i + 1..leads.size { leads[i] < leads[j] }
  }

  if leads.find_where(each => each >= lead) is some(next) {
    if leads[next] > lead {
      (before, after) = (leads[next - 1], leads[next])
      prove every each in leads { each <= before or each >= after }

      // Nobody steps on or off between the two frames.
      prove every walker in scene.walkers {
        is_on_beam(scene, walker, before) == is_on_beam(scene, walker, lead)
          and is_on_beam(scene, walker, after) == is_on_beam(scene, walker, lead)
      }

      load_moves_right(scene, before, lead)
      load_moves_right(scene, lead, after)

      // If the beam was empty it would have tipped already, so the next step has a frame.
      if next == count {
        if scene.walkers.first_where(walker => is_on_beam(scene, walker, lead)) is some(walker) {
          steps = before / scene.step + 1
          prove before < steps * scene.step <= before + scene.step
          prove has_each_step(scene, walker, leads)
          prove 0 <= steps <= lead
          prove if steps * scene.step < after { is_on_beam(scene, walker, steps * scene.step) }
          prove after <= steps * scene.step
        }
      }
    }
  } else {
    // After the last frame the beam is empty, as it was in the first.
    beam_is_empty(scene, -1)
    prove every walker in scene.walkers { not is_on_beam(scene, walker, lead) }
    beam_is_empty(scene, lead)
  }
}

proof fn load_moves_right(scene: Scene, earlier: Int, later: Int) {
  require earlier <= later
  require every walker in scene.walkers {
    is_on_beam(scene, walker, earlier) == is_on_beam(scene, walker, later)
  }

  claim weight_on_beam(scene, earlier) == weight_on_beam(scene, later)
  claim moment_on_beam(scene, earlier) <= moment_on_beam(scene, later)
}

proof fn beam_is_empty(scene: Scene, lead: Int) {
  require every walker in scene.walkers { not is_on_beam(scene, walker, lead) }
  claim weight_on_beam(scene, lead) == 0 and moment_on_beam(scene, lead) == 0
}
