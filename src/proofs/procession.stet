// Why no tipping lies between two frames. Between them nobody steps on or off, so the load's centre
// only moves to the right. A tipping to the left would then show in the earlier frame, and one to
// the right in the later. And why the walk has at least as many frames as `step_count` finds.
part of procession

pub spec fn stands_until(scene: Scene, last: Int) -> Bool {
  every lead: Int {
    if -1 <= lead <= last { not tips_at(scene, lead) }
  }
}

// If the beam stands in the first `count` frames, it stands at every millimetre up to the last of
// them. If those are all the frames, it never tips.
pub proof fn no_tipping_is_missed(scene: Scene, leads: [Int], count: Int) {
  require covers_the_walk(scene, leads), 0 < count <= leads.size
  require every i in 0..count { not tips_at(scene, leads[i]) }
  claim every lead: Int {
    if lead >= -1 and tips_at(scene, lead) { leads[count - 1] < lead and count < leads.size }
  } by {
    tipping_is_seen(scene, leads, count, lead)
  }
}

proof fn tipping_is_seen(scene: Scene, leads: [Int], count: Int, lead: Int) {
  require covers_the_walk(scene, leads), 0 < count <= leads.size
  require every i in 0..count { not tips_at(scene, leads[i]) }
  require -1 <= lead <= Int.max_value(), tips_at(scene, lead)
  claim leads[count - 1] < lead and count < leads.size

  if leads.find_where(each => each >= lead) is some(next) {
    if leads[next] > lead {
      tipping_shows(scene, leads, next, leads[next - 1], lead, leads[next])
    }
  } else {
    // After the last frame the beam is empty, as it was in the first.
    beam_is_empty(scene, -1)
    beam_is_empty(scene, lead)
  }
}

// On the way to the frame numbered `next`, a beam that stands at `after` has stood since `before`.
pub proof fn stands_between(scene: Scene, leads: [Int], next: Int, before: Int, after: Int) {
  require covers_the_walk(scene, leads), 0 < next < leads.size
  require -1 <= before,
    leads[next - 1] <= before < after <= leads[next],
    stands_until(scene, before)
  claim every lead: Int {
    if before < lead < after and tips_at(scene, lead) { tips_at(scene, after) }
  } by {
    tipping_shows(scene, leads, next, before, lead, after)
  }
}

// Between two frames in a row, a tipping at `lead` shows at `before` or at `after` as well.
proof fn tipping_shows(scene: Scene, leads: [Int], next: Int, before: Int, lead: Int, after: Int) {
  require covers_the_walk(scene, leads), 0 < next < leads.size
  require leads[next - 1] <= before < lead < after <= leads[next], tips_at(scene, lead)
  claim tips_at(scene, before) or tips_at(scene, after)

  leads_increase(leads)

  // Nobody steps on or off between the two frames.
  prove every walker in scene.walkers {
    is_on_beam(scene, walker, before) == is_on_beam(scene, walker, lead)
      and is_on_beam(scene, walker, after) == is_on_beam(scene, walker, lead)
  }

  load_moves_right(scene, before, lead)
  load_moves_right(scene, lead, after)
}

pub proof fn leads_increase(leads: [Int]) {
  require every i in 1..leads.size { leads[i - 1] < leads[i] }
  claim every i in 0..leads.size {
    every j in i + 1..leads.size { leads[i] < leads[j] }
  }
}

proof fn leads_are_distinct(leads: [Int]) {
  require every i in 1..leads.size { leads[i - 1] < leads[i] }
  claim leads.all_distinct(lead => lead)
}

// A list of different frames is no longer than one that has every frame.
proof fn no_more_than_all(scene: Scene, leads: [Int], all: [Int]) {
  require are_frames(scene, leads), leads.all_distinct(lead => lead)
  require has_steps_and_ends(scene, all), passes_each_support(scene, all)
  claim leads.size <= all.size

  prove every lead in leads { all.has(lead) } by { frame_is_listed(scene, all, lead) }

  pigeonhole(leads, lead => lead, all)
}

proof fn frame_is_listed(scene: Scene, all: [Int], lead: Int) {
  require has_steps_and_ends(scene, all), passes_each_support(scene, all)
  require any walker in scene.walkers { is_frame_of(scene, walker, lead) }
  claim all.has(lead)

  prove every walker in scene.walkers {
    if is_frame_of(scene, walker, lead) { all.has(lead) }
  } by {
    walkers_frame_is_listed(scene, walker, all, lead)
  }
}

proof fn walkers_frame_is_listed(scene: Scene, walker: Walker, all: [Int], lead: Int) {
  require has_stepping_on_and_off(scene, walker, all), has_each_step(scene, walker, all)
  require has_each_support(scene, walker, all), is_frame_of(scene, walker, lead)
  claim all.has(lead)

  count = lead / scene.step
  prove if is_on_beam(scene, walker, count * scene.step) { all.has(count * scene.step) }
}

proof fn load_moves_right(scene: Scene, earlier: Int, later: Int) {
  require earlier <= later
  require every walker in scene.walkers {
    is_on_beam(scene, walker, earlier) == is_on_beam(scene, walker, later)
  }

  claim weight_on_beam(scene, earlier) == weight_on_beam(scene, later)
  claim moment_on_beam(scene, earlier) <= moment_on_beam(scene, later)
}

proof fn beam_is_empty(scene: Scene, lead: Int) {
  require every walker in scene.walkers { not is_on_beam(scene, walker, lead) }
  claim weight_on_beam(scene, lead) == 0 and moment_on_beam(scene, lead) == 0
}

pub proof fn tips_alike(scene: Scene, other: Scene, lead: Int) {
  require scene.beam == other.beam, scene.walkers == other.walkers
  claim every side: Side { tips_to(scene, lead, side) == tips_to(other, lead, side) }
  claim not (tips_to(scene, lead, :left) and tips_to(scene, lead, :right))

  prove weight_on_beam(scene, lead) == weight_on_beam(other, lead)
  prove moment_on_beam(scene, lead) == moment_on_beam(other, lead)
}

spec fn count_below(leads: [Int], end: Int) -> Int { leads.count(lead => lead < end) }

// This is the first step at which the walker numbered `index` has left the beam.
spec fn steps_until_off(scene: Scene, index: Int) -> Int {
  (scene.walkers[index].behind + scene.beam.length) / scene.step + 1
}

// Counts the leads that come before the first step at which `count` walkers have left the beam.
spec fn frames_ahead(scene: Scene, leads: [Int], count: Int) -> Int {
  claim 0 <= result <= leads.size

  if not (0 < count <= scene.walkers.size) { return 0 }
  count_below(leads, steps_until_off(scene, count - 1) * scene.step)
}

proof fn walker_adds_frames(scene: Scene, leads: [Int], index: Int, from: Int, to: Int) {
  require covers_the_walk(scene, leads), 0 <= index < scene.walkers.size
  require scene.walkers[index].behind <= from * scene.step,
    from <= to,
    to == steps_until_off(scene, index)
  require if index > 0 { steps_until_off(scene, index - 1) <= from }
  claim frames_ahead(scene, leads, index) + (to - from) <= frames_ahead(scene, leads, index + 1)

  steps_are_counted(scene, leads, index, from, to)
}

// Each step that a walker takes on the beam is a frame of its own.
proof fn steps_are_counted(scene: Scene, leads: [Int], index: Int, from: Int, to: Int) {
  require covers_the_walk(scene, leads), 0 <= index < scene.walkers.size
  require scene.walkers[index].behind <= from * scene.step,
    from <= to <= steps_until_off(scene, index)
  claim count_below(leads, from * scene.step) + (to - from) <= count_below(leads, to * scene.step)
  decreases to - from

  if from < to {
    steps_are_counted(scene, leads, index, from, to - 1)
    count_grows(leads, (to - 1) * scene.step, to * scene.step)
  }
}

proof fn count_grows(leads: [Int], low: Int, high: Int) {
  require low <= high
  claim count_below(leads, low) + Int(low < high and leads.has(low)) <= count_below(leads, high)

  if leads.size > 0 { count_grows(leads[..leads.size - 1], low, high) }
}
