// Why the walk has at least as many frames as `step_count` finds, and no more than are listed.
part of procession

pub proof fn leads_increase(leads: [Int]) {
  require every i in 1..leads.size { leads[i - 1] < leads[i] }
  claim every i in 0..leads.size {
    every j in i + 1..leads.size { leads[i] < leads[j] }
  }
}

proof fn leads_are_distinct(leads: [Int]) {
  require every i in 1..leads.size { leads[i - 1] < leads[i] }
  claim leads.all_distinct(lead => lead)
}

// A list of different frames is no longer than one that has every frame.
proof fn no_more_than_all(scene: Scene, leads: [Int], all: [Int]) {
  require are_frames(scene, leads), leads.all_distinct(lead => lead)
  require has_steps_and_ends(scene, all), passes_each_support(scene, all)
  claim leads.size <= all.size

  prove every lead in leads { all.has(lead) } by { frame_is_listed(scene, all, lead) }

  pigeonhole(leads, lead => lead, all)
}

proof fn frame_is_listed(scene: Scene, all: [Int], lead: Int) {
  require has_steps_and_ends(scene, all), passes_each_support(scene, all)
  require any walker in scene.walkers { is_frame_of(scene, walker, lead) }
  claim all.has(lead)

  prove every walker in scene.walkers {
    if is_frame_of(scene, walker, lead) { all.has(lead) }
  } by {
    walkers_frame_is_listed(scene, walker, all, lead)
  }
}

proof fn walkers_frame_is_listed(scene: Scene, walker: Walker, all: [Int], lead: Int) {
  require has_stepping_on_and_off(scene, walker, all), has_each_step(scene, walker, all)
  require has_each_support(scene, walker, all), is_frame_of(scene, walker, lead)
  claim all.has(lead)

  count = lead / scene.step
  prove if is_on_beam(scene, walker, count * scene.step) { all.has(count * scene.step) }
}

spec fn count_below(leads: [Int], end: Int) -> Int { leads.count(lead => lead < end) }

// This is the first step at which the walker numbered `index` has left the beam.
spec fn steps_until_off(scene: Scene, index: Int) -> Int {
  (scene.walkers[index].behind + scene.beam.length) / scene.step + 1
}

// Counts the leads that come before the first step at which `count` walkers have left the beam.
spec fn frames_ahead(scene: Scene, leads: [Int], count: Int) -> Int {
  claim 0 <= result <= leads.size

  if not (0 < count <= scene.walkers.size) { return 0 }
  count_below(leads, steps_until_off(scene, count - 1) * scene.step)
}

proof fn walker_adds_frames(scene: Scene, leads: [Int], index: Int, from: Int, to: Int) {
  require covers_the_walk(scene, leads), 0 <= index < scene.walkers.size
  require scene.walkers[index].behind <= from * scene.step,
    from <= to,
    to == steps_until_off(scene, index)
  require if index > 0 { steps_until_off(scene, index - 1) <= from }
  claim frames_ahead(scene, leads, index) + (to - from) <= frames_ahead(scene, leads, index + 1)

  steps_are_counted(scene, leads, index, from, to)
}

// Each step that a walker takes on the beam is a frame of its own.
proof fn steps_are_counted(scene: Scene, leads: [Int], index: Int, from: Int, to: Int) {
  require covers_the_walk(scene, leads), 0 <= index < scene.walkers.size
  require scene.walkers[index].behind <= from * scene.step,
    from <= to <= steps_until_off(scene, index)
  claim count_below(leads, from * scene.step) + (to - from) <= count_below(leads, to * scene.step)
  decreases to - from

  if from < to {
    steps_are_counted(scene, leads, index, from, to - 1)
    count_grows(leads, (to - 1) * scene.step, to * scene.step)
  }
}

proof fn count_grows(leads: [Int], low: Int, high: Int) {
  require low <= high
  claim count_below(leads, low) + Int(low < high and leads.has(low)) <= count_below(leads, high)

  if leads.size > 0 { count_grows(leads[..leads.size - 1], low, high) }
}
