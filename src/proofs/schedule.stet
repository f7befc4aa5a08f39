// Why the walk has at least as many frames as `step_count` finds, and no more than are listed.
part of schedule

// `leads` has the steps and the ends, and the first `count` walkers' passings of the supports.
spec fn are_found(scene: Scene, count: Int, leads: [Int]) -> Bool {
  0 <= count <= scene.walkers.size and every lead: Int {
    leads.has(lead)
      == ((any walker in scene.walkers { is_at_step(scene, walker, lead) })
        or (any walker in scene.walkers { is_at_end(scene, walker, lead) })
        or any i in 0..count { is_over_support(scene, scene.walkers[i], lead) })
  }
}

spec fn has_each_step(scene: Scene, walker: Walker, leads: [Int]) -> Bool {
  every count: Int {
    if procession.is_on_beam(scene, walker, count * scene.step) { leads.has(count * scene.step) }
  }
}

proof fn step_is_listed(scene: Scene, walker: Walker, leads: [Int], lead: Int) {
  require has_each_step(scene, walker, leads)
  claim if is_at_step(scene, walker, lead) { leads.has(lead) }

  count = lead / scene.step
  prove if procession.is_on_beam(scene, walker, count * scene.step) {
    leads.has(count * scene.step)
  }
}

pub proof fn ends_are_frames(scene: Scene, leads: [Int]) {
  require are_the_frames(scene, leads)
  claim every walker in scene.walkers {
    last = walker.behind + scene.beam.length
    leads.has(walker.behind - 1)
      and leads.has(walker.behind)
      and leads.has(last)
      and leads.has(last + 1)
  }
}

pub proof fn supports_are_frames(scene: Scene, leads: [Int]) {
  require are_the_frames(scene, leads)
  claim every walker in scene.walkers {
    every support in scene.beam.supports { leads.has(walker.behind + support.at) }
  }
}

proof fn step_is_frame(scene: Scene, leads: [Int], index: Int, count: Int) {
  require are_the_frames(scene, leads), 0 <= index < scene.walkers.size
  require procession.is_on_beam(scene, scene.walkers[index], count * scene.step)
  claim leads.has(count * scene.step)
}

pub proof fn leads_increase(leads: [Int]) {
  require every i in 1..leads.size { leads[i - 1] < leads[i] }
  claim every i in 0..leads.size {
    every j in i + 1..leads.size { leads[i] < leads[j] }
  }
}

// The frames that have been found so far are no more than all of them.
proof fn no_more_than_all(scene: Scene, count: Int, found: [Int]) {
  require are_found(scene, count, found), found.all_distinct(lead => lead)
  claim every all: [Int] {
    if are_the_frames(scene, all) { found.size <= all.size }
  } by {
    pigeonhole(found, lead => lead, all)
  }
}

// Once every walker has been taken, they're no fewer either.
proof fn no_fewer_than_all(scene: Scene, found: [Int]) {
  require are_found(scene, scene.walkers.size, found)
  claim every all: [Int] {
    if are_the_frames(scene, all) { all.size <= found.size }
  } by {
    pigeonhole(all, lead => lead, found)
  }
}

spec fn count_below(leads: [Int], end: Int) -> Int { leads.count(lead => lead < end) }

// This is the first step at which the walker numbered `index` has left the beam.
spec fn steps_until_off(scene: Scene, index: Int) -> Int {
  (scene.walkers[index].behind + scene.beam.length) / scene.step + 1
}

// Counts the leads that come before the first step at which `count` walkers have left the beam.
spec fn frames_ahead(scene: Scene, leads: [Int], count: Int) -> Int {
  claim 0 <= result <= leads.size

  if not (0 < count <= scene.walkers.size) { return 0 }
  count_below(leads, steps_until_off(scene, count - 1) * scene.step)
}

proof fn walker_adds_frames(scene: Scene, leads: [Int], index: Int, from: Int, to: Int) {
  require are_the_frames(scene, leads), 0 <= index < scene.walkers.size
  require scene.walkers[index].behind <= from * scene.step,
    from <= to,
    to == steps_until_off(scene, index)
  require if index > 0 { steps_until_off(scene, index - 1) <= from }
  claim frames_ahead(scene, leads, index) + (to - from) <= frames_ahead(scene, leads, index + 1)

  steps_are_counted(scene, leads, index, from, to)
}

// Each step that a walker takes on the beam is a frame of its own.
proof fn steps_are_counted(scene: Scene, leads: [Int], index: Int, from: Int, to: Int) {
  require are_the_frames(scene, leads), 0 <= index < scene.walkers.size
  require scene.walkers[index].behind <= from * scene.step,
    from <= to <= steps_until_off(scene, index)
  claim count_below(leads, from * scene.step) + (to - from) <= count_below(leads, to * scene.step)
  decreases to - from

  if from < to {
    steps_are_counted(scene, leads, index, from, to - 1)
    step_is_frame(scene, leads, index, to - 1)
  }
}
