// Why no tipping lies between two frames. Between them nobody steps on or off, so the load's centre
// only moves to the right. A tipping to the left would then show in the earlier frame, and one to
// the right in the later.
part of tipping

spec fn stands_until(scene: Scene, last: Int) -> Bool {
  every lead: Int {
    if -1 <= lead <= last { not tips_at(scene, lead) }
  }
}

// If the beam stands in the first `count` frames, it stands at every millimetre up to the last of
// them. If those are all the frames, it never tips.
proof fn no_tipping_is_missed(scene: Scene, leads: [Int], count: Int) {
  require schedule.are_the_frames(scene, leads), 0 < count <= leads.size
  require every i in 0..count { not tips_at(scene, leads[i]) }
  claim every lead: Int {
    if lead >= -1 and tips_at(scene, lead) { leads[count - 1] < lead and count < leads.size }
  } by {
    tipping_is_seen(scene, leads, count, lead)
  }
}

proof fn tipping_is_seen(scene: Scene, leads: [Int], count: Int, lead: Int) {
  require schedule.are_the_frames(scene, leads), 0 < count <= leads.size
  require every i in 0..count { not tips_at(scene, leads[i]) }
  require -1 <= lead <= Int.max_value(), tips_at(scene, lead)
  claim leads[count - 1] < lead and count < leads.size

  if leads.find_where(each => each >= lead) is some(next) {
    if leads[next] > lead {
      tipping_shows(scene, leads, next, leads[next - 1], lead, leads[next])
    }
  } else {
    // After the last frame the beam is empty, as it was in the first.
    schedule.ends_are_frames(scene, leads)
    beam_is_empty(scene, -1)
    beam_is_empty(scene, lead)
  }
}

// On the way to the frame numbered `next`, a beam that stands at `after` has stood since `before`.
proof fn stands_between(scene: Scene, leads: [Int], next: Int, before: Int, after: Int) {
  require schedule.are_the_frames(scene, leads), 0 < next < leads.size
  require -1 <= before,
    leads[next - 1] <= before < after <= leads[next],
    stands_until(scene, before)
  claim every lead: Int {
    if before < lead < after and tips_at(scene, lead) { tips_at(scene, after) }
  } by {
    tipping_shows(scene, leads, next, before, lead, after)
  }
}

// Between two frames in a row, a tipping at `lead` shows at `before` or at `after` as well.
proof fn tipping_shows(scene: Scene, leads: [Int], next: Int, before: Int, lead: Int, after: Int) {
  require schedule.are_the_frames(scene, leads), 0 < next < leads.size
  require leads[next - 1] <= before < lead < after <= leads[next], tips_at(scene, lead)
  claim tips_at(scene, before) or tips_at(scene, after)

  schedule.leads_increase(leads)
  schedule.ends_are_frames(scene, leads)

  // Nobody steps on or off between the two frames.
  prove every walker in scene.walkers {
    procession.is_on_beam(scene, walker, before) == procession.is_on_beam(scene, walker, lead)
      and procession.is_on_beam(scene, walker, after) == procession.is_on_beam(scene, walker, lead)
  }

  load_moves_right(scene, before, lead)
  load_moves_right(scene, lead, after)
}

proof fn load_moves_right(scene: Scene, earlier: Int, later: Int) {
  require earlier <= later
  require every walker in scene.walkers {
    procession.is_on_beam(scene, walker, earlier) == procession.is_on_beam(scene, walker, later)
  }

  claim procession.weight_on_beam(scene, earlier) == procession.weight_on_beam(scene, later)
  claim procession.moment_on_beam(scene, earlier) <= procession.moment_on_beam(scene, later)
}

proof fn beam_is_empty(scene: Scene, lead: Int) {
  require every walker in scene.walkers { not procession.is_on_beam(scene, walker, lead) }
  claim procession.weight_on_beam(scene, lead) == 0 and procession.moment_on_beam(scene, lead) == 0
}

proof fn tips_alike(scene: Scene, other: Scene, lead: Int) {
  require scene.beam == other.beam, scene.walkers == other.walkers
  claim every side: Side { tips_to(scene, lead, side) == tips_to(other, lead, side) }
  claim not (tips_to(scene, lead, :left) and tips_to(scene, lead, :right))

  prove procession.weight_on_beam(scene, lead) == procession.weight_on_beam(other, lead)
  prove procession.moment_on_beam(scene, lead) == procession.moment_on_beam(other, lead)
}
