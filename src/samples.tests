// What many of the tests share: short ways to write scenes, beams and loads, and a few samples.
// Lengths are in millimetres, and weights in newtons.
import ./contact { Rest }
import ./description
import ./scene { Beam, Scene, Support }
import ./statics { Forces, Load }

pub const painters: Str = embed "../examples/painters.txt"
pub const warning = "Warning: with so long a step, worse bending or a lift-off may be missed."

// `lines` is a description, in which a semicolon and a space can stand for a new line.
pub fn scene_of(lines: Str) -> Scene { description.parse(lines.replace("; ", "\n")) }

pub fn resting(at: Int) -> Support { Support { at } }
pub fn fastened(at: Int) -> Support { Support { at, is_fastened: true } }
pub fn load(at: Int, newtons: Int) -> Load { Load { at, weight: newtons * 1_000_000 } }

pub fn plank(length: Int, newtons: Int, supports: [Support]) -> Beam {
  Beam { kind: :plank, length, weight: newtons * 1_000_000, supports }
}

pub fn settled(beam: Beam, loads: [Load]) -> Rest {
  contact.settle(beam, loads, contact.all_supports(beam))
}

pub fn forces_on(beam: Beam, loads: [Load]) -> Forces { settled(beam, loads).forces }
