// Gives a picture the serial number that its ids have, so that pictures can share a web page. It's
// a hash of all that was asked for, so it's the same on every run, and differs between pictures.
//
// Any change to the text that's hashed changes every picture's ids. So it's all spelled out here,
// and its words have to stay as they are even if the fields that they came from are renamed.
import sha256
import ./film { View }
import ./scene { Beam, Scene, Support, Walker }

pub fn of_picture(scene: Scene, has_shear: Bool, view: View) -> Int {
  text = "{scene_text(scene)} {has_shear} {view_text(view)}"
  hash = sha256.sha256(text).be64(0) else panic("a hash has 32 bytes")
  Int(hash >> 1)
}

fn view_text(view: View) -> Text {
  match view {
    :animation(crossing_time) => "in {crossing_time}"
    :still(:standing(frame)) => "after {frame.lead}"
    :still(:tipped(lead, _)) => "after {lead}"
  }
}

// Each record is taken apart, so that the compiler points here if it gains a field.
fn scene_text(scene: Scene) -> Text {
  Scene { title, beam, walkers, step, is_step_given } = scene
  "Scene \{ title: {quoted(title)}, beam: {beam_text(beam)}, "
    + "walkers: [{walkers.map(walker_text).join(", ")}], "
    + "step: {step}, is_step_given: {is_step_given} }"
}

fn beam_text(beam: Beam) -> Text {
  Beam { kind, length, weight, supports } = beam
  "Beam \{ kind: {kind}, length: {length}, weight: {weight}, "
    + "supports: [{supports.map(support_text).join(", ")}] }"
}

fn support_text(support: Support) -> Text {
  Support { at, is_fastened } = support
  "Support \{ at: {at}, is_fastened: {is_fastened} }"
}

fn walker_text(walker: Walker) -> Text {
  Walker { name, weight, weight_label, behind } = walker
  "Walker \{ name: {quoted(name)}, weight: {weight}, "
    + "weight_label: {quoted(weight_label)}, behind: {behind} }"
}

// Returns the text with the quotes and escapes that it has when it's printed in a list.
fn quoted(text: Str) -> Text { "{[text]}".trim_prefix("[").trim_suffix("]") }
