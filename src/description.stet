// Reads the lecturer's description of a scene. README.md gives the format.
import decimal
import unicode
import ./scene { Beam, Kind, Micronewtons, Millimetres, Scene, Support, Walker }
import ./schedule

const max_frames = 20_000

pub table Problem  | message: Str {
  unknown_line     | "a line begins with title, plank, ladder, support, walker, spacing or step"
  bad_beam         | "expected a length and a weight, as in: plank 4 m 18 kg"
  bad_support      | "expected a place, as in: support 0.5 m, or: support 0.5 m fastened"
  bad_walker       | "expected a weight and perhaps a name, as in: walker 70 kg Ada"
  second_weight    | "a walker has only one weight"
  bad_length       | "expected a length in m, cm or mm, as in 1.25 m, in whole millimetres"
  bad_weight       | "expected a weight in kg, N or kN, as in 72.5 kg"
  negative         | "a length or a weight can't be negative"
  zero             | "this length has to be more than zero"
  too_large        | "that's too large to work with"
  repeated         | "an earlier line has already given this"
  no_spacing       | "say how far apart the walkers are before this line, as in: spacing 1.5 m"
  support_off_beam | "this support is beyond the end of the beam"
  support_repeated | "there's already a support at this place"
  no_beam          | "there's no plank or ladder"
  too_few_supports | "the beam needs at least two supports"
  no_walkers       | "there are no walkers"
  too_many_frames  | "the walk has more than {max_frames} frames: check the units, or give a longer step"
}

// `line` is none if the mistake is something that's missing from the whole description.
pub data Mistake { line: Int?, problem: Problem }

// `places` is how many decimal places of the unit make a whole number of millimetres.
table LengthUnit | places: Int {
  m              | 3
  cm             | 1
  mm             | 0
}

// A weight is read to `places` decimal places, and a 1 in the last of them is `micronewtons`.
// Gravity is 9.81 m/s².
table WeightUnit | symbol: Str | places: Int | micronewtons: Int {
  kilograms      | "kg"        | 3           | 9810
  newtons        | "N"         | 6           | 1
  kilonewtons    | "kN"        | 9           | 1
}

fn read_length(number: Str, symbol: Str) -> Millimetres {
  unit = LengthUnit.from_name(symbol) else fail Problem.bad_length
  length = decimal.read(number, unit.places) else fail Problem.bad_length
  Millimetres.of(length) else fail Problem.negative
}

// Reads a length that has no space before its unit, as in 2.35m.
pub fn read_distance(text: Str) -> Millimetres? {
  symbol = try ["cm", "mm", "m"].first_where(each => text.ends_with(each))
  read_length(text.trim_suffix(symbol), symbol) catch _ { none }
}

fn read_positive_length(number: Str, symbol: Str) -> Millimetres {
  length = read_length(number, symbol)
  if length == 0 { fail Problem.zero }
  length
}

fn read_weight(number: Str, symbol: Str) -> Micronewtons {
  unit = WeightUnit.all.first_where(each => each.symbol == symbol) else fail Problem.bad_weight
  count = decimal.read(number, unit.places) else fail Problem.bad_weight
  weight = count.checked_mul(unit.micronewtons) else fail Problem.too_large
  Micronewtons.of(weight) else fail Problem.negative
}

fn begins_with_weight_unit(text: Str) -> Bool {
  WeightUnit.all.any(unit => {
    rest = text.strip_prefix(unit.symbol) else return false
    not (rest.bytes.decode_char(0) is some((next, _)) and unicode.is_letter(next))
  })
}

// Looks for a digit, any spaces, and then a unit of weight with no letter after it.
fn holds_weight(name: Str) -> Bool {
  var follows_digit = false
  for (at, c) in unicode.char_indices(name) {
    if c.is_space() { continue }
    if follows_digit and begins_with_weight_unit(name[at..]) { return true }
    follows_digit = unicode.is_digit(c)
  }

  false
}

data BeamLine { kind: Kind, length: Millimetres, weight: Micronewtons }
data SupportLine { line: Int, support: Support }

// What the lines have said so far.
type Draft {
  title: Text? = none,
  beam: BeamLine? = none,
  supports: List<SupportLine> = [],
  walkers: List<Walker> = [],
  spacing: Millimetres? = none,
  step: Millimetres? = none,
}

fn Draft.add_line(edit self, line: Int, keyword: Str, rest: [Str]) {
  match keyword {
    "title" => {
      if @title is not none { fail Problem.repeated }
      @title = rest.join(" ")
    }
    "plank" => @add_beam(:plank, rest)
    "ladder" => @add_beam(:ladder, rest)
    "support" => @supports.push(SupportLine { line, support: read_support(rest) })
    "walker" => @add_walker(rest)
    "spacing" => {
      [number, unit] = rest else fail Problem.bad_length
      @spacing = read_length(number, unit)
    }
    "step" => {
      if @step is not none { fail Problem.repeated }
      [number, unit] = rest else fail Problem.bad_length
      @step = read_positive_length(number, unit)
    }
    else => fail Problem.unknown_line
  }
}

fn Draft.add_beam(edit self, kind: Kind, words: [Str]) {
  if @beam is not none { fail Problem.repeated }
  [length, length_unit, weight, weight_unit] = words else fail Problem.bad_beam
  @beam = BeamLine {
    kind,
    length: read_positive_length(length, length_unit),
    weight: read_weight(weight, weight_unit),
  }
}

fn read_support(words: [Str]) -> Support {
  match words {
    [number, unit] => Support { at: read_length(number, unit) }
    [number, unit, "fastened"] => Support { at: read_length(number, unit), is_fastened: true }
    else => fail Problem.bad_support
  }
}

fn Draft.add_walker(edit self, words: [Str]) {
  [number, unit, ..] = words else fail Problem.bad_walker
  weight = read_weight(number, unit)
  name = words[2..].join(" ")
  if holds_weight(name) { fail Problem.second_weight }
  var behind = 0
  if @walkers.last() is some(ahead) {
    spacing = @spacing else fail Problem.no_spacing
    behind = ahead.behind.checked_add(spacing) else fail Problem.too_large
  }

  @walkers.push(Walker { name, weight, weight_label: "{number} {unit}", behind })
}

// Returns the supports in order along the beam.
fn Draft.placed_supports(self, length: Millimetres) -> List<Support> {
  var supports = List<Support>()
  for given in @supports.sorted_by(each => each.support.at) {
    if given.support.at > length {
      fail Mistake { line: given.line, problem: :support_off_beam }
    }

    if supports.last() is some(previous) and previous.at == given.support.at {
      fail Mistake { line: given.line, problem: :support_repeated }
    }

    supports.push(given.support)
  }

  if supports.size < 2 { fail Mistake { line: none, problem: :too_few_supports } }
  supports
}

// Returns the longest round step (1, 2 or 5 mm times a power of ten) that takes 80 or more to cross
// the beam, and 25 or more to cross its longest stretch. README.md has how well that did on
// random scenes.
fn default_step(beam: Beam) -> Millimetres {
  longest = max(min(beam.length / 80, beam.longest_stretch() / 25), 1)
  var power = 1
  while power * 10 <= longest { power *= 10 }
  if 5 * power <= longest { 5 * power } else if 2 * power <= longest { 2 * power } else { power }
}

fn Draft.finish(self) -> Scene {
  given = @beam else fail Mistake { line: none, problem: :no_beam }
  supports = @placed_supports(given.length)
  last = @walkers.last() else fail Mistake { line: none, problem: :no_walkers }

  // The leader walks on until the last walker is a millimetre past the end.
  if last.behind >= Int.max_value() - given.length {
    fail Mistake { line: none, problem: :too_large }
  }

  beam = Beam { kind: given.kind, length: given.length, weight: given.weight, supports }
  whole = Scene {
    title: @title else "A load crosses the span",
    beam,
    walkers: @walkers,
    step: @step else default_step(beam),
    is_step_given: @step is not none,
  }

  if schedule.has_more_frames_than(whole, max_frames) {
    fail Mistake { line: none, problem: :too_many_frames }
  }

  whole
}

pub fn parse(text: Str) -> Scene {
  claim if succeeds { schedule.leads(result).size <= 20_000 }

  var draft = Draft {}
  for index, line in text.trim_prefix("\u{feff}").lines() {
    words = line.words().list()
    keyword = words.first() else continue
    if keyword.starts_with("#") { continue }
    draft.add_line(index + 1, keyword, words[1..]) catch problem {
      fail Mistake { line: index + 1, problem }
    }
  }

  draft.finish()
}
