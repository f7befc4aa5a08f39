// Reads a finished SVG back, so that tests can look at what a student would see. It knows the
// file's tags and classes, but takes every position and scale from the file itself.
import decimal

pub data Point { x: F64, y: F64 }

// `tag` is what's between the angle brackets, and `text` is what follows them.
pub data Element { tag: Text, text: Text }

pub fn Element.attribute(self, name: Str) -> Str {
  rest = @tag.cut_text(" {name}='").1 else panic("{@tag} has no {name}")
  rest.cut('\'').0
}

pub fn Element.number(self, name: Str) -> F64 { numbers_in(@attribute(name))[0] }

pub fn Element.numbers(self, name: Str) -> List<F64> { numbers_in(@attribute(name)) }

pub fn Element.points(self) -> List<Point> {
  @numbers("points").chunks(2).map(pair => Point { x: pair[0], y: pair[1] })
}

const separators = ascii_set_where(c => c is 'a'..='z' | 'A'..='Z' | ' ' | ',' | '(' | ')')

fn numbers_in(text: Str) -> List<F64> {
  text.replace("-", " -")
    .split_in(separators)
    .filter(word => not word.is_empty())
    .map(word => word.to_float() else panic("{word} isn't a number"))
}

pub data Picture { elements: List<Element> }

fn Picture.new(source: Str) -> Picture {
  Picture {
    elements: source.split('<').map(piece => {
      (tag, text) = piece.cut('>')
      Element { tag, text: text else "" }
    }),
  }
}

// Returns the elements whose tags begin with `start`, in the order that they're drawn.
pub fn Picture.all(self, start: Str) -> List<Element> {
  @elements.filter(element => element.tag.starts_with(start))
}

pub fn Picture.only(self, start: Str) -> Element {
  [element] = @all(start) else panic("the picture should have one {start}")
  element
}

// Returns the words of the elements whose tags begin with `start`.
pub fn Picture.texts(self, start: Str) -> List<Text> { @all(start).map(element => element.text) }

// This looks in the tags as well as the text.
pub fn Picture.mentions(self, words: Str) -> Bool {
  @elements.any(element => element.tag.contains(words) or element.text.contains(words))
}

// Returns how many millimetres the caption says that the leader has walked.
pub fn Picture.walked(self) -> Int {
  rest = @only("text class='caption'").text.strip_prefix("Walked ") else panic("it's of a frame")
  decimal.read(rest.cut(' ').0, 3) else panic("the caption has a distance")
}

// Returns the force that's written at each support, from left to right, with a pull as negative.
pub fn Picture.forces(self) -> List<F64> {
  @texts("text class='force ").map(label => {
    if label == "lifted off" { return 0.0 }
    label.replace("pulls ", "-").trim_suffix(" N").to_float() else panic("a force is a number")
  })
}

// Returns what's in the group of this class, which has no groups of its own.
pub fn Picture.group(self, name: Str) -> Picture {
  start =
    @elements.find_where(each => each.tag == "g class='{name}'") else panic("there's no {name}")
  size = @elements[start..].find_where(each => each.tag == "/g") else panic("a group ends")
  Picture { elements: copy @elements[start + 1..start + size] }
}

pub data Scale { zero: F64, pixels_per_unit: F64 }

pub fn Scale.y_of(self, value: F64) -> F64 { @zero + value * @pixels_per_unit }

// Each number on the scale comes just after its line. This goes by the two that are furthest apart.
pub fn Picture.scale(self) -> Scale {
  var marks = List<(F64, F64)>()
  for i, line in @elements {
    if not line.tag.starts_with("path class='grid'") and not line.tag.contains("'axis'") {
      continue
    }

    if not line.attribute("d").contains("H") { continue }
    value = @elements[i + 1].text.replace("−", "-").to_float() else panic("it's a number")
    marks.push((value, line.numbers("d")[1]))
  }

  ((low, low_y), (high, high_y)) = (marks[0], marks[marks.size - 1])
  scale = Scale {
    zero: @only("path class='axis'").numbers("d")[1],
    pixels_per_unit: if low == high { 0.0 } else { (high_y - low_y) / (high - low) },
  }

  for (value, y) in marks { expect y.is_near(scale.y_of(value), 0.5) }
  scale
}

// Returns the beam's centre line.
pub fn Picture.beam(self) -> List<Point> { @only("polyline id=").points() }

pub data Area { left: F64, top: F64, right: F64, bottom: F64 }

pub fn Area.meets(self, other: Area) -> Bool {
  @left < other.right and other.left < @right and @top < other.bottom and other.top < @bottom
}

// This is Arial's, in thousandths of the font's size, and rounded up to the widest of each group.
table advance(letter: Char) -> F64 {
  ' ' or '.' or 'I' or 'f' or 'i' or 'j' or 'l' or 't' => 278.0
  'm' or 'w' or 'M'      => 833.0
  'W'                    => 944.0
  'a'..='z' or '0'..='9' => 556.0
  'A'..='Z'              => 778.0
  else                   => 1015.0
}

pub data Tag { text: Text, area: Area }

// A walker as they're drawn.
pub data Person { class: Text, feet: Point, head: Area, label: Tag? }

pub fn Picture.people(self) -> List<Person> {
  var people = List<Person>()
  for i, group in @elements {
    if not group.tag.starts_with("g class='walker ") { continue }
    [x, y] = group.numbers("transform") else panic("a walker is moved into place")
    size = @elements[i + 1].number("transform")
    (circle, words) = (@elements[i + 4], @elements[i + 6])
    (cx, cy, r) = (circle.number("cx"), circle.number("cy"), circle.number("r"))
    head = Area {
      left: x + size * (cx - r),
      top: y + size * (cy - r),
      right: x + size * (cx + r),
      bottom: y + size * (cy + r),
    }

    // The font is 13 pixels, and its line reaches 12 above the baseline and 3 below.
    var label: Tag? = none
    if words.tag.starts_with("text ") {
      half = words.text.char_list().sum(advance) * 13.0 / 2000.0
      baseline = y + words.number("y")
      area = Area { left: x - half, top: baseline - 12.0, right: x + half, bottom: baseline + 3.0 }
      label = Tag { text: words.text, area }
    }

    people.push(Person { class: group.attribute("class"), feet: Point { x, y }, head, label })
  }

  people
}

// Returns every label in the picture. Each reaches from the top of its capitals to the bottom of
// its descenders, and its size and alignment are those that the style sheet gives its class.
pub fn Picture.labels(self) -> List<Tag> {
  placed = @all("text ").filter(element => element.tag.contains(" x='")).map(element => {
    classes = if element.tag.contains("class=") {
      element.attribute("class").words().list()
    } else {
      []
    }

    size = classes.filter_map(font_size).first() else 13.0

    // Bold letters are up to a tenth wider, but bold figures aren't.
    is_bold = classes.any(class => class is "title" | "verdict" | "heading" | "force")
    width = size / 1000.0 * element.text.char_list().sum(letter => {
      advance(letter) * if is_bold and letter is 'a'..='z' { 1.1 } else { 1.0 }
    })

    is_centred = classes.has("middle") or classes.has("force")
    left = element.number("x")
      - width * if classes.has("end") { 1.0 } else if is_centred { 0.5 } else { 0.0 }
    y = element.number("y")
    Tag {
      text: element.text,
      area: Area { left, top: y - 0.75 * size, right: left + width, bottom: y + 0.25 * size },
    }
  })

  placed + @people().filter_map(person => person.label)
}

table font_size(class: Str) -> F64? {
  "title"   => 22.0
  "verdict" => 16.0
  "caption" => 15.0
  "note"    => 12.0
  else      => none
}

// Returns true if `drawn` is `exact`, rounded to a tenth of a pixel.
pub fn are_near(drawn: [F64], exact: [F64]) -> Bool {
  drawn.size == exact.size
    and List.filled_by(drawn.size, i => drawn[i] - exact[i]).all(error => error.abs() <= 0.06)
}

// Returns the y of a line at `x`.
pub fn y_at(line: [Point], x: F64) -> F64 {
  next = line.partition_point(point => point.x < x).clamp(1, line.size - 1)
  (from, to) = (line[next - 1], line[next])
  if from.x == to.x { from.y } else { from.y + (to.y - from.y) * (x - from.x) / (to.x - from.x) }
}

// `walk` has a picture for each frame. `left`, `right` and `level` are those of the unbent beam.
pub data Animation {
  backdrop: Picture,
  walk: List<Picture>,
  toppling: List<Picture>,
  ending: Picture,
  left: F64,
  right: F64,
  level: F64,
}

// The tests name classes and ids without their prefixes, which page.tests looks at.
fn without_prefixes(svg: Str) -> Text {
  clip = svg.cut_text("url(#").1 else panic("a film is clipped to its page")
  svg.replace(clip.cut_text("page)").0, "").replace("lcs-", "")
}

pub fn Animation.new(svg: Str) -> Animation {
  source = without_prefixes(svg).replace("\"", "'")
  (reel, some(ending)) = source.cut_text("<g class='ending'>") else panic("a film has an ending")
  pieces = reel.split_text("<g display='none'>").list()
  backdrop = Picture(pieces[0])
  [left, level, right] = backdrop.only("path class='unbent'").numbers("d") else panic("it's a line")
  Animation {
    backdrop,
    walk: pieces[1..].filter(piece => piece.contains(">Walked ")).map(piece => Picture(piece)),
    toppling: pieces[1..]
      .filter(piece => not piece.contains(">Walked "))
      .map(piece => Picture(piece)),
    ending: Picture(ending),
    left,
    right,
    level,
  }
}

// Returns every picture that's shown over the backdrop, in order.
pub fn Animation.pictures(self) -> List<Picture> { @walk + @toppling + [@ending] }

// Returns the whole file as one picture.
pub fn Animation.whole(self) -> Picture {
  Picture { elements: @backdrop.elements + @pictures().flat_map(picture => picture.elements) }
}

// Reads a still as a film that's only its ending.
pub fn Animation.of_still(svg: Str) -> Animation {
  expect not svg.contains("<set") and not svg.contains("<animate") and not svg.contains("display")
  start = `-page)">`
  Animation(svg.replace(start, "{start}<g class='ending'>"))
}
