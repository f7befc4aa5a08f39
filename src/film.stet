// Makes the SVG file, as a flip book. Each frame is drawn whole and shown in its turn, so nothing
// on show is a blend of two solutions. A viewer that can't animate shows the ending. A still is
// one page of the book.
//
// In a web page, the file's ids, classes and style rules are the whole page's. So they all begin
// with lcs-, for "Load Crosses the Span", and an id has the film's serial number too.
import markup
import ./canvas
import ./crossing { Crossing, Frame }
import ./findings { Findings }
import ./layout { Layout }
import ./scene { Scene }
import ./serial
import ./stage { Shape, Stage }
import ./still { Still }
import ./timeline { Timeline }
import ./tipping { Tip }
import ./wording

const style: Html = embed "style.html"

const pause_seconds = 1.0  // This is for the empty beam, before and after the walkers.
const toppling_pictures = 12
const toppling_seconds = 0.6

// What a file shows. `crossing_time` is how long one walker takes from end to end.
pub type View = animation(crossing_time: Duration) | still(Still)

fn View.still_shown(self) -> Still? {
  if self is :still(shown) { shown } else { none }
}

// The pictures that come before the ending, and how many seconds they take.
type Reel { pictures: List<Html> = [], seconds: F64 = 0.0 }

// Html's templates take no data in `begin` or `end`. This is safe because only numbers go in.
fn set_display(is_shown: Bool, begin: F64, end: F64) -> Html {
  display = if is_shown { "inline" } else { "none" }
  times = "begin='{(begin * 1000.0).to_fixed(0)}ms' end='{(end * 1000.0).to_fixed(0)}ms'"
  markup.any_html("<set attributeName='display' to='{display}' {times}/>")
}

fn Reel.show(edit self, picture: Html, seconds: F64) {
  end = @seconds + seconds
  @pictures.push("<g display='none'>{set_display(true, @seconds, end)}{picture}</g>\n")
  @seconds = end
}

fn Reel.ending_with(self, ending: Html) -> Html {
  "{@pictures}<g class='lcs-ending'>{set_display(false, 0.0, @seconds)}{ending}</g>"
}

fn caption(class: Str, row: Int, words: Str) -> Html {
  "<text class='lcs-{class}' x='24' y='{64 + 22 * row}'>{words}</text>"
}

// Everything that's needed to draw any picture of the crossing.
type Film {
  serial: Int,
  scene: read Scene,
  frames: [Frame],
  found: read Findings,
  shapes: List<Shape>,
  stage: Stage,
  timeline: Timeline,
  layout: Layout,
}

fn Film.new(scene: Scene, frames: [Frame], tip: Tip?, found: Findings, view: View) -> Film {
  beam = scene.beam
  serial = serial.of_picture(scene, found.has_shear, view)
  layout = if found.has_shear {
    Layout.with_shear(beam, frames)
  } else {
    Layout.plain(beam, frames)
  }

  end = tip?.lead else frames[frames.size - 1].lead
  shapes = frames.map(frame => stage.shape_of(beam, frame))
  Film {
    serial,
    scene,
    frames,
    found,
    stage: Stage(scene, frames, shapes, layout.force_rows, serial),
    shapes,
    timeline: Timeline(beam, end, layout.height),
    layout,
  }
}

// Each frame is on show while the walkers are nearer to it than to any other, so they keep a steady
// pace however the frames are spaced.
fn Film.seconds_of(self, index: Int, crossing_time: Duration) -> F64 {
  if @frames[index].loads.is_empty() { return pause_seconds }
  before = @frames[index - 1].lead
  after = @frames.get(index + 1)?.lead else @timeline.end

  // A walker is shown on the beam for half a millimetre beyond each end.
  crossing_time.float_seconds() * ((F64(after) - F64(before)) / 2.0)
    / (F64(@scene.beam.length) + 1.0)
}

// Draws the frame numbered `index` as it goes by, with its caption and its place on the timeline.
fn Film.passing(self, index: Int, id: Int) -> Html {
  frame = @frames[index]
  words = caption("caption", 0, wording.progress(@scene.beam, frame))
  beam = @stage.frame(frame, @shapes[index], id)
  diagrams = @layout.diagrams.flat_map(each => each.passing(index))
  "{words}{beam}{diagrams}{@timeline.cursor(frame.lead)}"
}

fn Film.walk(self, edit reel: Reel, crossing_time: Duration) {
  for i in 0..@frames.size {
    reel.show(@passing(i, reel.pictures.size), @seconds_of(i, crossing_time))
  }
}

fn Film.freeze_on_worst(self, reel: Reel) -> Html {
  worst = @found.bending else panic("a beam that never tips has frames")
  words = caption("verdict", 0, wording.worst_bending(worst, @found.has_tipped))
  beam = @stage.frame(@frames[worst.index], @shapes[worst.index], reel.pictures.size)
  diagrams = @layout.diagrams.flat_map(each => each.frozen(worst.index, @frames.size - 1, @found))
  reel.ending_with("{words}{beam}{diagrams}{@timeline.marker(worst.lead, "worst")}")
}

// Returns what's shown around a beam that's going over: the verdict, and the worst until then.
fn Film.around_tipping(self, tip: Tip) -> List<Html> {
  var parts: List<Html> = [
    caption("verdict", 0, wording.tipping(@scene.beam, tip)),
    @timeline.marker(tip.lead, "tips"),
  ]
  if @found.bending is some(worst) {
    parts.push(caption("caption", 1, wording.worst_bending(worst, @found.has_tipped)))
    for each in @layout.diagrams { parts.append(each.toppling(@frames.size - 1, @found)) }
  }

  parts
}

fn Film.topple(self, edit reel: Reel, tip: Tip) -> Html {
  around = @around_tipping(tip)
  for i in 0..toppling_pictures {
    progress = (F64(i) / F64(toppling_pictures)).powi(2)
    picture = @stage.toppling(tip, progress, reel.pictures.size)
    reel.show("{around}{picture}", toppling_seconds / F64(toppling_pictures))
  }

  reel.ending_with("{around}{@stage.toppling(tip, 1.0, reel.pictures.size)}")
}

// Returns the whole file, with `pictures` over the backdrop that they share.
fn Film.file(self, summary: [Text], pictures: Html) -> Text {
  // The clip path cuts off walkers at the edge of the picture, even in a wider window.
  whole: Html = """
    <svg xmlns="http://www.w3.org/2000/svg" viewBox="0 0 {canvas.width} {@layout.height}" role="img" class="lcs-picture">
    <title>{@scene.title}</title>
    <desc>{summary.join(" ")}</desc>
    {style}
    <rect class="lcs-paper" width="{canvas.width}" height="{@layout.height}"/>
    <text class="lcs-title" x="24" y="36">{@scene.title}</text>
    <text class="lcs-note lcs-end" x="{canvas.width - 24.0}" y="64">The sag is exaggerated.</text>
    {@stage.backdrop()}
    {@layout.diagrams.map(each => each.backdrop(@layout.places))}
    {@timeline.backdrop(@frames)}
    <clipPath id="lcs-{@serial}-page"><rect width="{canvas.width}" height="{@layout.height}"/></clipPath>
    <g clip-path="url(#lcs-{@serial}-page)">{pictures}</g>
    </svg>

    """
  whole.xml()
}

fn Film.animation(self, tip: Tip?, crossing_time: Duration) -> Html {
  var reel = Reel {}
  @walk(edit reel, crossing_time)
  if tip is some(named) { @topple(edit reel, named) } else { @freeze_on_worst(reel) }
}

pub fn svg(scene: Scene, crossed: Crossing, found: Findings, view: View) -> Text {
  summary = wording.summary(scene, crossed, found, view.still_shown())
  match view {
    :animation(crossing_time) => {
      film = Film(scene, crossed.frames, crossed.tip, found, view)
      film.file(summary, film.animation(crossed.tip, crossing_time))
    }
    // A moment between frames is drawn as one more frame, so the scales and the shading take it in.
    :still(:standing(frame)) => {
      earlier = crossed.frames.filter(each => each.lead < frame.lead)
      index = earlier.size
      frames = earlier + [frame] + crossed.frames.filter(each => each.lead > frame.lead)
      film = Film(scene, frames, crossed.tip, found, view)
      film.file(summary, film.passing(index, id: 0))
    }
    :still(:tipped(_, tip)) => {
      film = Film(scene, crossed.frames, tip, found, view)
      film.file(summary, "{film.around_tipping(tip)}{film.stage.toppling(tip, 1.0, id: 0)}")
    }
  }
}
