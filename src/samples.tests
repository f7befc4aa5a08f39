// Short ways for the tests to write beams and loads, in millimetres and newtons.
import ./scene { Beam, Support }
import ./statics { Load }

pub fn resting(at: Int) -> Support { Support { at } }
pub fn fastened(at: Int) -> Support { Support { at, is_fastened: true } }
pub fn load(at: Int, newtons: Int) -> Load { Load { at, weight: newtons * 1_000_000 } }

pub fn plank(length: Int, newtons: Int, supports: [Support]) -> Beam {
  Beam { kind: :plank, length, weight: newtons * 1_000_000, supports }
}
