// Either of the diagrams that can go under the beam, and what it shows in each kind of picture.
import markup
import ./bending_diagram { BendingDiagram }
import ./chart { PlaceLabel }
import ./findings { Findings }
import ./shear_diagram { ShearDiagram }
import ./wording

pub type Diagram = bending(BendingDiagram) | shear(ShearDiagram)

// Returns what every picture shares, which is the legend and the scales.
pub fn Diagram.backdrop(self, places: [PlaceLabel]) -> Html {
  match self {
    :bending(drawn) => drawn.backdrop(places)
    :shear(drawn) => drawn.backdrop(places)
  }
}

// Draws the frame numbered `index` as it goes by, over the worst so far.
pub fn Diagram.passing(self, index: Int) -> List<Html> {
  match self {
    :bending(drawn) => [drawn.shading(index), drawn.line(index), drawn.mark(index)]
    :shear(drawn) => [drawn.shading(index), drawn.line(index)]
  }
}

// Draws the frame numbered `index` over the worst up to the one numbered `last`, which ends the
// crossing, and marks that worst.
pub fn Diagram.frozen(self, index: Int, last: Int, found: Findings) -> List<Html> {
  line = match self {
    :bending(drawn) => drawn.line(index)
    :shear(drawn) => drawn.line(index)
  }

  [@shading(last), line, @worst_mark(found)]
}

// A beam that's going over has no line, but only the worst until then.
pub fn Diagram.toppling(self, last: Int, found: Findings) -> List<Html> {
  [@shading(last), @worst_mark(found)]
}

fn Diagram.shading(self, index: Int) -> Html {
  match self {
    :bending(drawn) => drawn.shading(index)
    :shear(drawn) => drawn.shading(index)
  }
}

// The worst bending has no words here, since the picture's captions give it.
fn Diagram.worst_mark(self, found: Findings) -> Html {
  match self {
    :bending(drawn) => drawn.mark(found.bending?.index else panic("there are frames"))
    :shear(drawn) => {
      worst = found.shear else panic("there are frames")
      drawn.mark(worst.peak, wording.worst_shear(worst, found.has_tipped))
    }
  }
}
