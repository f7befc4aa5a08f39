// Puts a crossing into words, for the picture's captions and for the summary.
import decimal
import ./bending { Peak }
import ./crossing { Crossing, Frame }
import ./findings { Findings, WorstBending, WorstShear }
import ./scene { Beam, Scene }
import ./shear
import ./statics
import ./still { Still }
import ./tipping { Tip }

// Rounds to three significant figures, but keeps every figure before the point.
pub fn figure(value: F64) -> Text {
  if value == 0.0 { return "0" }

  // Along a row of fastened supports, forces die away without ever reaching zero.
  if value.abs() < 1e-6 { return "≈0" }
  var places = 0
  while value.abs() * F64(10).powi(places) < 99.95 { places += 1 }
  value.to_fixed(places).replace("-", "−")
}

pub fn metres(millimetres: Int) -> Text {
  "{decimal.text(millimetres, 3).without_trailing_zeros()} m"
}

pub fn moment(peak: Peak) -> Text {
  size = "{figure(bending.newton_metres(peak.moment).abs())} N·m"
  if peak.moment.sign() == 0 { return size }
  sense = if peak.moment.sign() > 0 { "sagging" } else { "hogging" }
  place = (peak.at.to_float().round() / 1000.0).to_fixed(3).without_trailing_zeros()
  "{size} {sense} at {place} m"
}

pub fn force(newtons: F64) -> Text {
  verb = if newtons < 0.0 { "pulls " } else { "" }
  "{verb}{figure(newtons.abs())} N"
}

pub fn reaction(newtons: F64, is_lifted: Bool) -> Text {
  if is_lifted { "lifted off" } else { force(newtons) }
}

// Says how far the leader has come, as in "after 2.5 m".
pub fn when(lead: Int) -> Text {
  if lead < 0 { "before anyone steps on" } else { "after {metres(lead)}" }
}

// Says that the beam has left a support. At the outermost ones, that's an end lifting.
fn lift_off(beam: Beam, index: Int) -> Text {
  support = "the support at {metres(beam.supports[index].at)}"
  if index == 0 { return "The left end lifts off {support}" }
  if index == beam.supports.size - 1 { return "The right end lifts off {support}" }
  "The {beam.kind} lifts off {support}"
}

// Describes a frame as it goes by.
pub fn progress(beam: Beam, frame: Frame) -> Text {
  total = statics.total_weight(beam, frame.loads).to_float() else panic("a weight fits in a float")
  walked = decimal.text(max(frame.lead, 0), 3)
  "Walked {walked} m  ·  Total load {figure(total / 1e6)} N  ·  Bending {moment(frame.peak)}"
}

pub fn tipping(beam: Beam, tip: Tip) -> Text {
  pivot = metres(statics.tipping_point(beam, tip.side))
  "The {beam.kind} tips to the {tip.side} about the support at {pivot}, {when(tip.lead)}."
}

pub fn worst_bending(worst: WorstBending, has_tipped: Bool) -> Text {
  heading = if has_tipped { "Worst bending until then" } else { "Worst bending" }
  "{heading}: {moment(worst.peak)}, {when(worst.lead)}."
}

pub fn worst_shear(worst: WorstShear, has_tipped: Bool) -> Text {
  heading = if has_tipped { "Worst shear until then" } else { "Worst shear" }
  size = figure(shear.newtons(worst.peak.force).abs())
  "{heading}: {size} N at {metres(worst.peak.at)}, {when(worst.lead)}."
}

fn still_line(beam: Beam, still: Still) -> Text {
  match still {
    :standing(frame) => {
      forces = frame.rest.forces.newtons()
      supports = List.filled_by(forces.size, i => {
        "{reaction(forces[i], frame.rest.is_lifted[i])} at {metres(beam.supports[i].at)}"
      })

      "After {metres(frame.lead)}: bending {moment(frame.peak)}. Supports: {supports.join(", ")}."
    }
    :tipped(lead, _) => "After {metres(lead)}: the {beam.kind} has tipped."
  }
}

// Returns any warning, a line for each support's first lift-off in the order they happen, and then
// how it ends. A still adds a last line, and changes no other.
pub fn summary(scene: Scene, crossed: Crossing, found: Findings, still: Still?) -> List<Text> {
  var lines = List<Text>(), reported = Set<Int>()
  if scene.has_long_step() {
    lines.push("Warning: with so long a step, worse bending or a lift-off may be missed.")
  }

  for frame in crossed.frames {
    for index, is_lifted in frame.rest.is_lifted {
      if not is_lifted or reported.has(index) { continue }
      reported.add(index)
      lines.push("{lift_off(scene.beam, index)}, first {when(frame.lead)}.")
    }
  }

  if crossed.tip is some(tip) { lines.push(tipping(scene.beam, tip)) }
  if found.bending is some(worst) { lines.push(worst_bending(worst, found.has_tipped)) }
  if found.shear is some(worst) { lines.push(worst_shear(worst, found.has_tipped)) }
  if still is some(shown) { lines.push(still_line(scene.beam, shown)) }
  lines
}
