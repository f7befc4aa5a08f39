// A crossing as a student would work it out, in floats, beside the SVG that was made of it. Only
// the frames' leads and support forces come from the program.
import ./crossing { Crossing, Frame }
import ./film
import ./findings { Findings }
import ./readback { Animation }
import ./samples { painters, scene_of }
import ./scene { Scene }
import ./still { Still }

pub data Run { scene: Scene, crossed: Crossing, found: Findings, seen: Animation }

// `lines` is a description with semicolons between its lines.
pub fn Run.new(lines: Str, has_shear: Bool = false) -> Run {
  scene = scene_of(lines)
  crossed = crossing.cross(scene)
  found = Findings(scene.beam, crossed, has_shear)
  Run { scene, crossed, found, seen: Animation(film.svg(scene, crossed, found, :animation(4s))) }
}

// Draws the still at `lead`, and reads it back as an ending with no walk before it. If the beam
// stands, that moment is put among the frames, but not among those that `found` counts.
pub fn Run.still(lines: Str, lead: Int, has_shear: Bool = false) -> Run {
  scene = scene_of(lines)
  var crossed = crossing.cross(scene)
  found = Findings(scene.beam, crossed, has_shear)
  still = Still.at(scene, crossed, lead)
  seen = Animation.of_still(film.svg(scene, crossed, found, :still(still)))
  if still is :standing(frame) {
    crossed.frames.retain(each => each.lead != lead)
    crossed.frames.push(frame)
    crossed.frames.sort_by(each => each.lead)
  }

  Run { scene, crossed, found, seen }
}

// Returns the number of the frame at `lead`, unless the beam has tipped by then.
pub fn Run.index_of(self, lead: Int) -> Int? {
  @crossed.frames.find_where(frame => frame.lead == lead)
}

// Places are in millimetres.
pub fn Run.x_of(self, place: F64) -> F64 {
  @seen.left + (@seen.right - @seen.left) * place / F64(@scene.beam.length)
}

pub fn Run.place_of(self, x: F64) -> F64 {
  F64(@scene.beam.length) * (x - @seen.left) / (@seen.right - @seen.left)
}

// An upward force on the beam.
pub data Push { at: F64, newtons: F64 }

// `pushes` has the walkers as well as the supports.
pub data FreeBody { pushes: List<Push>, walkers: List<Push>, length: F64, own_newtons: F64 }

fn walkers_on_beam(scene: Scene, lead: Int) -> List<Push> {
  scene.walkers
    .map(walker => Push { at: F64(lead - walker.behind), newtons: -F64(walker.weight) / 1e6 })
    .filter(push => 0.0 <= push.at <= F64(scene.beam.length))
}

// Returns the place where the weight of the beam and its walkers acts.
pub fn Run.centre_of_load(self, lead: Int) -> F64 {
  own = Push { at: F64(@scene.beam.length) / 2.0, newtons: -F64(@scene.beam.weight) / 1e6 }
  weights = walkers_on_beam(@scene, lead) + [own]
  weights.sum(push => push.newtons * push.at) / weights.sum(push => push.newtons)
}

pub fn Run.free_body(self, index: Int) -> FreeBody { FreeBody(@scene, @crossed.frames[index]) }

// Returns every force on the beam in `frame`.
pub fn FreeBody.new(scene: Scene, frame: Frame) -> FreeBody {
  beam = scene.beam
  walkers = walkers_on_beam(scene, frame.lead)
  var pushes = copy walkers
  for i, newtons in frame.rest.forces.newtons() {
    pushes.push(Push { at: F64(beam.supports[i].at), newtons })
  }

  FreeBody { pushes, walkers, length: F64(beam.length), own_newtons: F64(beam.weight) / 1e6 }
}

// Returns the sagging moment in newton metres. It adds up what's to the right of `at`, where the
// program takes what's to the left.
pub fn FreeBody.moment(self, at: F64) -> F64 {
  beyond = @length - at
  var moment = -@own_newtons * beyond / @length * beyond / 2.0
  for push in @pushes { moment += push.newtons * max(push.at - at, 0.0) }
  moment / 1000.0
}

// Returns the shear in newtons, away from any force. This too goes by what's to the right.
pub fn FreeBody.shear(self, at: F64) -> F64 {
  @own_newtons * (@length - at) / @length
    - @pushes.filter(push => push.at > at).sum(push => push.newtons)
}

// Returns the shears that count at a place: on each side that's on the beam, with the walkers who
// stand there just before the cut and just past it.
pub fn FreeBody.shears(self, at: Int) -> List<F64> {
  here = F64(at)
  standing = @walkers.filter(push => push.at == here).sum(push => push.newtons)
  right = @shear(here)
  left = right - @pushes.filter(push => push.at == here).sum(push => push.newtons)
  var shears = List<F64>()
  if here > 0.0 { shears.extend([left, left + standing]) }
  if here < @length { shears.extend([right, right - standing]) }
  shears
}

// Returns the size of the greatest moment, which is at a force or where the shear is zero.
pub fn FreeBody.greatest_bending(self) -> F64 {
  var places = @pushes.map(push => push.at)
  for push in @pushes {
    from_here_on = @pushes.filter(other => other.at >= push.at).sum(other => other.newtons)
    if 0.0 < from_here_on < @own_newtons {
      places.push(@length * (1.0 - from_here_on / @own_newtons))
    }
  }

  places.map(at => @moment(at).abs()).max() else panic("there are supports")
}

type Place = Int where 0 <= it <= 8
type Newtons = Int where 0 <= it <= 900
type Spacing = Int where 0 <= it <= 100
type Unit = Int where 10 <= it <= 1000

// What's generated for a scene. The beam is 8 units long, and `spacing` is in tenths of a unit.
pub data Sketch {
  is_ladder: Bool,
  unit: Unit,
  beam_weight: Newtons,
  supports: [(Place, Bool); 3],
  weights: [Newtons; 2],
  spacing: Spacing,
}

pub fn Sketch.lines(self) -> Text {
  var lines = "{if @is_ladder { "ladder" } else { "plank" }} {8 * @unit} mm {@beam_weight} N"
  is_fastened = Map.of_pairs([(1, false), (7, false), @supports[0], @supports[1], @supports[2]])
  for at, fastened in is_fastened {
    lines.add("; support {at * @unit} mm {if fastened { "fastened" } else { "" }}")
  }

  lines.add("; step {@unit * 17 / 10} mm; spacing {@spacing * @unit / 10} mm")
  lines + "; walker {@weights[0]} N Ada; walker {@weights[1]} N Ben"
}

// Returns a lead from the start of the walk, at 0, to its end, at 255.
pub fn Sketch.lead_at(self, part: u8) -> Int {
  (8 * @unit + @spacing * @unit / 10) * Int(part) / 255
}

// Between them, these have lift-offs, a pull, an overhang, a tie and a tipping to each side.
pub const scenes: List<Text> = [
  "{painters}step 70 cm",
  "plank 4 m 40 kg; support 0 m fastened; support 1.5 m; step 60 cm; walker 75 kg Ada",
  "ladder 5 m 9 N; support 0 m fastened; support 2 m; support 4 m; step 50 cm; walker 400 N Ada",
  "plank 4 m 0 N; support 0 m; support 4 m; step 25 cm; walker 800 N Ada; spacing 1 m; "
    + "walker 800 N Ben",
  "ladder 5 m 20 kg; support 0.2 m; support 3.8 m; step 45 cm; walker 55 kg Ada; spacing 2 m; "
    + "walker 85 kg Ben",
  "plank 5 m 30 kg; support 1 m; support 3 m; support 5 m; step 40 cm; walker 20 kg Ada; "
    + "spacing 2 m; walker 95 kg Ben",
]
