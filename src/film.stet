// Makes the SVG file.
import markup
import ./canvas
import ./crossing { Crossing }
import ./scene { Scene }
import ./stage { Stage }
import ./wording

const style: Html = embed "style.html"

pub fn svg(scene: Scene, crossed: Crossing) -> Text {
  shapes = crossed.frames.map(frame => stage.shape_of(scene.beam, frame))
  set = Stage(scene, crossed.frames, shapes)
  var ending: Html = ""
  if crossing.worst_frame(crossed.frames) is some(index) {
    frame = crossed.frames[index]
    ending = """
      <text class="verdict" x="24" y="64">{wording.worst(frame, crossed.tip is not none)}</text>
      {set.frame(frame, shapes[index], index)}
      """
  }

  whole: Html = """
    <svg xmlns="http://www.w3.org/2000/svg" viewBox="0 0 {canvas.width} {canvas.height}" role="img">
    <title>{scene.title}</title>
    <desc>{wording.summary(scene, crossed).join(" ")}</desc>
    {style}
    <rect class="paper" width="{canvas.width}" height="{canvas.height}"/>
    <text class="title" x="24" y="36">{scene.title}</text>
    <text class="note end" x="{canvas.width - 24.0}" y="64">The sag is exaggerated.</text>
    {set.backdrop()}
    {ending}
    </svg>

    """
  whole.xml()
}
