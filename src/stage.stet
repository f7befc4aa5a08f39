// Draws the beam, its supports with their forces, and the walkers.
import markup
import unicode
import ./canvas { Label, px }
import ./crossing { Frame }
import ./elastic
import ./procession
import ./scene { Beam, Millimetres, Scene, Support }
import ./statics
import ./tipping { Tip }
import ./wording

const deck = 250.0  // The top of the beam when it's straight.
const thickness = 10.0
const ground = 325.0
const ground_depth = 105.0
const greatest_sag = 42.0
const greatest_tilt = 60.0
const longest_arrow = 38.0
const onto_bank = 30.0   // This keeps a walker who's just off the beam from seeming to stand on it.
const walker_colors = 6  // style.html has a class for each.
const head_width = 20.0

// These place the baseline of a walker's label.
const label_above_feet = 80.0
const label_spacing = 16.0
const highest_label = 102.0  // Any higher, and it would touch the captions.
const walker_label_rows = 4

// The height of the beam at each of `places`, which is in pixels once it's scaled to be drawn.
pub data Shape { places: List<Millimetres>, heights: List<F64> }

pub fn shape_of(beam: Beam, frame: Frame) -> Shape {
  places = canvas.stations(beam, frame.loads)
  exact = elastic.heights(beam, frame.loads, frame.rest.forces, frame.rest.holding, places)
  Shape { places, heights: exact.map(height => height.to_float()) }
}

// The scales and the rows of the labels are the same in every frame. `serial` is the film's.
pub type Stage {
  serial: Int,
  scene: Scene,
  sag_scale: F64,
  force_scale: F64,
  heaviest: F64,
  force_rows: List<Int?>,
  walker_labels: List<Text>,
  label_widths: List<F64>,
  walker_rows: List<Int?>,
}

pub fn Stage.new(
  scene: Scene,
  frames: [Frame],
  shapes: [Shape],
  force_rows: [Int?],
  serial: Int,
) -> Stage {
  var sag = 0.0, force = 0.0, heaviest = 0.0
  for shape in shapes {
    for height in shape.heights { sag = max(sag, height.abs()) }
  }

  for frame in frames {
    for newtons in frame.rest.forces.newtons() { force = max(force, newtons.abs()) }
  }

  for walker in scene.walkers { heaviest = max(heaviest, F64(walker.weight)) }
  beam = scene.beam
  walker_labels = scene.walkers.map(walker => Text("{walker.name} {walker.weight_label}".trim()))
  label_widths = walker_labels.map(label => width_of(label))
  walker_spots = List.filled_by(scene.walkers.size, i => Label {
    x: canvas.x_of(beam, F64(scene.walkers[i].behind)),
    width: label_widths[i],
  })

  Stage {
    serial,
    scene,
    sag_scale: canvas.scale_for(sag, greatest_sag),
    force_scale: canvas.scale_for(force, longest_arrow),
    heaviest,
    force_rows,
    walker_labels,
    label_widths,
    walker_rows: canvas.label_rows(walker_spots, walker_label_rows),
  }
}

// This is a generous guess, which takes a capital, an m, a w or anything unusual to be very wide.
fn width_of(label: Str) -> F64 {
  wide = label.char_list().count(c => c is 'm' | 'w' or c is not 'a'..='z' | '0'..='9' | ' ' | '.')
  7.5 * F64(unicode.display_width(label)) + 6.0 * F64(wide)
}

// Returns what never moves: the ground, a bank at each end, the supports and the unbent beam's
// line.
pub fn Stage.backdrop(self) -> Html {
  left = canvas.beam_left - 16.0
  right = canvas.beam_right + 16.0
  supports = @scene.beam.supports.map(support => @trestle(support, "support"))
  """
    <path class="lcs-ground" d="M0 {deck}H{left}V{ground}H{right}V{deck}H{canvas.width}V{ground + ground_depth}H0z"/>
    <path class="lcs-unbent" d="M{canvas.beam_left} {deck + thickness / 2.0}H{canvas.beam_right}"/>
    {supports}
    """
}

fn Stage.x_of(self, place: Int) -> F64 { canvas.x_of(@scene.beam, F64(place)) }

fn Stage.trestle(self, support: Support, class: Str) -> Html {
  "<path class='lcs-{class}' d='M{px(@x_of(support.at))} {deck + thickness}L{px(@x_of(support.at) + 13.0)} {ground}h-26z'/>"
}

// `id` has to be different for each beam in the file.
pub fn Stage.frame(self, frame: Frame, shape: Shape, id: Int) -> Html {
  drawn = Shape { places: shape.places, heights: shape.heights.map(height => height * @sag_scale) }
  "{@forces(frame)}{@beam(drawn, id)}{@walkers(frame.lead, drawn)}"
}

// Draws the beam going over, from level when `progress` is 0 to its last picture at 1. It has no
// support forces, since none could balance it.
pub fn Stage.toppling(self, tip: Tip, progress: F64, id: Int) -> Html {
  beam = @scene.beam
  pivot = statics.tipping_point(beam, tip.side)
  slope = greatest_tilt * progress / F64(max(pivot, beam.length - pivot))
  rise = match tip.side {
    :left => slope
    :right => -slope
  }

  places = canvas.stations(beam, procession.loads_at(@scene, tip.lead))
  drawn = Shape { places, heights: places.map(at => rise * F64(at - pivot)) }
  trestles =
    beam.supports.map(each => @trestle(each, if each.at == pivot { "alarm" } else { "vacant" }))
  label: Html =
    "<text class='lcs-force lcs-alarm' x='{px(@x_of(pivot))}' y='{ground + 24.0}'>tips here</text>"
  "{trestles}{label}{@beam(drawn, id)}{@walkers(tip.lead, drawn)}"
}

fn Stage.forces(self, frame: Frame) -> List<Html> {
  var parts = List<Html>()
  for i, newtons in frame.rest.forces.newtons() {
    support = @scene.beam.supports[i]
    x = px(@x_of(support.at))
    is_lifted = frame.rest.is_lifted[i]
    class = if is_lifted { "lifted" } else if newtons < 0.0 { "pull" } else { "push" }
    if is_lifted { parts.push(@trestle(support, "vacant")) }
    if newtons != 0.0 { parts.push(arrow(x, newtons * @force_scale, class)) }
    row = @force_rows[i] else continue
    label = wording.reaction(newtons, is_lifted)
    parts.push(
      "<text class='lcs-force lcs-{class}' x='{x}' y='{ground + 68.0 + 15.0 * F64(row)}'>{label}</text>"
    )
  }

  parts
}

// Draws an arrow below the ground, which points up if `length` is positive.
fn arrow(x: Str, length: F64, class: Str) -> Html {
  top = ground + 5.0
  shaft = px(length.abs())
  if length > 0.0 {
    return "<path class='lcs-{class}' d='M{x} {top}l7 10h-5v{shaft}h-4v-{shaft}h-5z'/>"
  }

  "<path class='lcs-{class}' d='M{x} {top}h2v{shaft}h5l-7 10l-7-10h5v-{shaft}z'/>"
}

// One line is stroked several times, for a plank's edge and face, or a ladder's rungs and rails.
fn Stage.beam(self, shape: Shape, id: Int) -> Html {
  line =
    canvas.line_along(@scene.beam, shape.places, i => deck + thickness / 2.0 - shape.heights[i])
  strokes: Html = match @scene.beam.kind {
    :plank => "<use href='#lcs-{@serial}-b{id}' class='lcs-edge'/><use href='#lcs-{@serial}-b{id}' class='lcs-face'/>"
    :ladder => "<use href='#lcs-{@serial}-b{id}' class='lcs-rungs'/><use href='#lcs-{@serial}-b{id}' class='lcs-rail' y='-5'/><use href='#lcs-{@serial}-b{id}' class='lcs-rail' y='4'/>"
  }

  var bolts = List<Html>()
  for support in @scene.beam.supports {
    if not support.is_fastened { continue }
    bolts.push(
      "<circle class='lcs-bolt' cx='{px(@x_of(support.at))}' cy='{deck + thickness / 2.0}' r='5'/>"
    )
  }

  "<defs><polyline id='lcs-{@serial}-b{id}' points='{canvas.points(line)}'/></defs>{strokes}{bolts}"
}

// Where the feet of the walker numbered `index` are, in one picture.
data Stance { index: Int, x: F64, y: F64 }

// Draws the walkers who are on the beam or in sight on a bank.
fn Stage.walkers(self, lead: Int, shape: Shape) -> List<Html> {
  var stances = List<Stance>()
  for i, walker in @scene.walkers {
    place = F64(lead) - F64(walker.behind)
    shift = if place < 0.0 {
      -onto_bank
    } else if place > F64(@scene.beam.length) {
      onto_bank
    } else {
      0.0
    }

    x = canvas.x_of(@scene.beam, place) + shift
    if not (-40.0 < x < canvas.width + 40.0) { continue }
    station = shape.places.find_where(each => each == lead - walker.behind)
    y = if station is some(on_beam) { deck - shape.heights[on_beam] } else { deck }
    stances.push(Stance { index: i, x, y })
  }

  baselines = @label_baselines(stances)
  List.filled_by(stances.size, i => @walker(stances[i], baselines[i]))
}

// A head or a label, and the lowest baseline at which another label clears it.
data Obstacle { across: Label, clear_at: F64 }

// Sets each label down on the heads and labels that are under it, unless it would then be too high
// or stick out of the picture. Going row by row keeps them in the same order in every picture.
fn Stage.label_baselines(self, stances: [Stance]) -> List<F64?> {
  var baselines: List<F64?> = stances.map(_ => none)
  var obstacles = stances.map(stance => Obstacle {
    across: Label { x: stance.x, width: head_width },
    clear_at: stance.y - label_above_feet,
  })

  for row in 0..walker_label_rows {
    for i, stance in stances {
      if @walker_rows[stance.index] != row { continue }
      label = Label { x: stance.x, width: @label_widths[stance.index] }
      under = obstacles.filter(each => each.across.overlaps(label))
      baseline = under.map(each => each.clear_at).min() else panic("its own head is under it")
      if baseline < highest_label or not label.is_on_page() { continue }
      baselines[i] = baseline
      obstacles.push(Obstacle { across: label, clear_at: baseline - label_spacing })
    }
  }

  baselines
}

// Draws a walker, whose stride follows from their place. `baseline` is their label's, if it has
// room.
fn Stage.walker(self, stance: Stance, baseline: F64?) -> Html {
  Stance { index, x, y } = stance
  size = 0.6 + F64(@scene.walkers[index].weight) * canvas.scale_for(@heaviest, 0.4)
  swing = (x / 17.0 + F64(index)).sin()
  foot = 12.0 * swing
  hand = 10.0 * swing
  legs = "M{px(foot)} -2L{px(foot / 2.0 + 2.0)} -15L0 -29L{px(2.0 - foot / 2.0)} -15L{px(-foot)} -2"
  arms = "M{px(hand + 2.0)} -31L1 -50L{px(2.0 - hand)} -31"
  var label: Html = ""
  if baseline is some(label_y) {
    label = "<text y='{px(label_y - y)}'>{@walker_labels[index]}</text>"
  }

  """
    <g class="lcs-walker lcs-w{index % walker_colors}" transform="translate({px(x)} {px(y)})"><g transform="scale({size.to_fixed(2)})">
    <path d="{legs}{arms}"/><path class="lcs-body" d="M0 -31L1 -49"/><circle cx="2" cy="-64" r="7"/></g>{label}</g>
    """
}
