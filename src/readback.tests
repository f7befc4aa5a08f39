// Reads a finished SVG back, so that tests can look at what a student would see. It knows the
// file's tags and classes, but takes every position and scale from the file itself.

pub data Point { x: F64, y: F64 }

// `tag` is what's between the angle brackets, and `text` is what follows them.
pub data Element { tag: Text, text: Text }

pub fn Element.attribute(self, name: Str) -> Str {
  rest = @tag.cut_text(" {name}='").1 else panic("{@tag} has no {name}")
  rest.cut('\'').0
}

pub fn Element.number(self, name: Str) -> F64 { numbers_in(@attribute(name))[0] }

pub fn Element.numbers(self, name: Str) -> List<F64> { numbers_in(@attribute(name)) }

pub fn Element.points(self) -> List<Point> {
  @numbers("points").chunks(2).map(pair => Point { x: pair[0], y: pair[1] })
}

const separators = ascii_set_where(c => c is 'a'..='z' | 'A'..='Z' | ' ' | ',' | '(' | ')')

fn numbers_in(text: Str) -> List<F64> {
  text.replace("-", " -")
    .split_in(separators)
    .filter(word => not word.is_empty())
    .map(word => word.to_float() else panic("{word} isn't a number"))
}

pub data Picture { elements: List<Element> }

fn Picture.new(source: Str) -> Picture {
  Picture {
    elements: source.split('<').map(piece => {
      (tag, text) = piece.cut('>')
      Element { tag, text: text else "" }
    }),
  }
}

// Returns the elements whose tags begin with `start`, in the order that they're drawn.
pub fn Picture.all(self, start: Str) -> List<Element> {
  @elements.filter(element => element.tag.starts_with(start))
}

pub fn Picture.only(self, start: Str) -> Element {
  [element] = @all(start) else panic("the picture should have one {start}")
  element
}

// Returns the beam's centre line.
pub fn Picture.beam(self) -> List<Point> { @only("polyline id=").points() }

// Returns true if `drawn` is `exact`, rounded to a tenth of a pixel.
pub fn are_near(drawn: [F64], exact: [F64]) -> Bool {
  drawn.size == exact.size
    and List.filled_by(drawn.size, i => drawn[i] - exact[i]).all(error => error.abs() <= 0.06)
}

// Returns the y of a line at `x`.
pub fn y_at(line: [Point], x: F64) -> F64 {
  next = line.partition_point(point => point.x < x).clamp(1, line.size - 1)
  (from, to) = (line[next - 1], line[next])
  if from.x == to.x { from.y } else { from.y + (to.y - from.y) * (x - from.x) / (to.x - from.x) }
}

// `walk` has a picture for each frame. `left`, `right` and `level` are those of the unbent beam.
pub data Animation {
  backdrop: Picture,
  walk: List<Picture>,
  toppling: List<Picture>,
  ending: Picture,
  left: F64,
  right: F64,
  level: F64,
}

pub fn Animation.new(svg: Str) -> Animation {
  source = svg.replace("\"", "'")
  (reel, some(ending)) = source.cut_text("<g id='ending'>") else panic("a film has an ending")
  pieces = reel.split_text("<g display='none'>").list()
  backdrop = Picture(pieces[0])
  [left, level, right] = backdrop.only("path class='unbent'").numbers("d") else panic("it's a line")
  Animation {
    backdrop,
    walk: pieces[1..].filter(piece => piece.contains(">Walked ")).map(piece => Picture(piece)),
    toppling: pieces[1..]
      .filter(piece => not piece.contains(">Walked "))
      .map(piece => Picture(piece)),
    ending: Picture(ending),
    left,
    right,
    level,
  }
}
