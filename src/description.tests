import ./samples { plank, resting }

const smallest = "plank 4 m 18 kg\nsupport 0 m\nsupport 4 m\nwalker 70 kg\n"

test "reads every kind of line" {
  text = """
    # The supports may come in any order.
    title Two  painters
    support 350 cm fastened
    ladder 4.2 m 0.12 kN
    support 500 mm

    walker 70 kg Ada King
    spacing 1.5 m
    walker 600 N
    walker 0.5 kg Cat
    spacing 0 m
    walker 1 N Hat
    step 10 cm
    """
  expect parse(text) == Scene {
    title: "Two painters",
    beam: Beam {
      kind: :ladder,
      length: 4200,
      weight: 120_000_000,
      supports: [Support { at: 500 }, Support { at: 3500, is_fastened: true }],
    },
    walkers: [
      Walker { name: "Ada King", weight: 686_700_000, weight_label: "70 kg", behind: 0 },
      Walker { name: "", weight: 600_000_000, weight_label: "600 N", behind: 1500 },
      Walker { name: "Cat", weight: 4_905_000, weight_label: "0.5 kg", behind: 3000 },
      Walker { name: "Hat", weight: 1_000_000, weight_label: "1 N", behind: 3000 },
    ],
    step: 100,
  }
}

test "reads a file that was saved on Windows" {
  expect parse("\u{feff}" + smallest.replace("\n", "\r\n")) == parse(smallest)
}

expect parse(smallest).step == 50

fn step_for(length: Int, supports: [Int]) -> Int {
  default_step(plank(length, 0, supports.map(at => resting(at))))
}

expect [1, 159, 160, 3999, 4000, 8000].map(length => step_for(length, [0, length]))
  == [1, 1, 2, 20, 50, 100]

test "short spans shorten the step, unless there's a long span or overhang too" {
  expect step_for(8000, List.filled_by(17, i => 500 * i)) == 20
  expect step_for(8000, each([0, 1], [7999, 8000])) == 100
  expect step_for(8000, [0, 1, 7999, 8000]) == 100
}

type Stretch = Int where 1 <= it <= 3000
type Overhang = Int where 0 <= it <= 3000
type Repeats = Int where 1 <= it <= 8

test "the default step is the longest round one with 80 to the beam and 25 to its longest stretch" (
  overhangs: [Overhang; 2],
  spans: [Stretch; 2],
  repeats: Repeats,
) {
  var at: Int = overhangs[0], supports: List<Int> = [at]
  for i in 0..2 * repeats {
    at += spans[i % 2]
    supports.push(at)
  }

  length = at + overhangs[1]
  longest = max(max(overhangs[0], overhangs[1]), max(spans[0], spans[1]))
  fitting = [2, 5, 10, 20, 50, 100, 200, 500].last_where(
    step => 80 * step <= length and 25 * step <= longest
  )
  expect step_for(length, supports) == (fitting else 1)
}

fn mistake_in(text: Str) -> Mistake? {
  _ = parse(text) catch mistake { return mistake }
  none
}

test "a mistake is reported with its line" {
  cases: List<(Text, Problem)> = [
    ("trestle 1 m", :unknown_line),
    ("ladder 3 m 9 kg", :repeated),
    ("support 1", :bad_support),
    ("support 1 m glued", :bad_support),
    ("support 1 ft", :bad_length),
    ("support 1.0005 m", :bad_length),
    ("support -1 m", :negative),
    ("support 4001 mm", :support_off_beam),
    ("support 400 cm fastened", :support_repeated),
    ("walker 70", :bad_walker),
    ("walker 11 stone", :bad_weight),
    ("walker -70 kg", :negative),
    ("walker 1e15 kg", :too_large),
    ("walker 70 kg", :no_spacing),
    ("step 0 m", :zero),
  ]
  for (line, problem) in cases {
    expect mistake_in(smallest + line) == Mistake { line: 5, problem }
  }
}

// A name is words, numbers and units, with a gap after each. It holds a weight just when a number
// comes straight before a unit that no letter follows.
table Piece | text: Str | is_number: Bool | is_unit: Bool | begins_with_letter: Bool {
  whole     | "20"      | true            | false         | false
  fraction  | "0.2"     | true            | false         | false
  wide      | "２"      | true            | false         | false
  kg        | "kg"      | false           | true          | true
  newtons   | "N"       | false           | true          | true
  kn        | "kN"      | false           | true          | true
  word      | "ick"     | false           | false         | true
  accented  | "úñez"    | false           | false         | true
  sign      | "+"       | false           | false         | false
  bracket   | ")"       | false           | false         | false
  dash      | "–"       | false           | false         | false
}

table Gap  | text: Str {
  nothing  | ""
  space    | " "
  several  | " \t "
  no_break | "\u{a0}"
  thin     | " \u{2009}"
}

test "a walker's line is refused just when it has a second weight, and any other name is kept" (
  pieces: [(Piece, Gap); 4],
) {
  name = pieces.map(((piece, gap)) => "{piece.text}{gap.text}").join("")
  var has_weight = false
  for i in 1..pieces.size {
    ((before, _), (piece, gap)) = (pieces[i - 1], pieces[i])
    runs_on = gap == :nothing and pieces.get(i + 1)?.0.begins_with_letter == true
    if before.is_number and piece.is_unit and not runs_on { has_weight = true }
  }

  text = "{smallest}spacing 1 m\nwalker {each("80 kg", "700 N", "0.7 kN")} {name}"
  if has_weight {
    mistake = mistake_in(text)
    expect mistake?.line == 6 and mistake?.problem.message == "a walker has only one weight"
  } else {
    expect parse(text).walkers[1].name == name.words().list().join(" ")
  }
}

test "a title or a step can only be given once" {
  line = each("title Two", "step 1 m")
  expect mistake_in("{smallest}{line}\n{line}") == Mistake { line: 6, problem: :repeated }
}

test "a procession that's too long to measure is refused" {
  expect mistake_in(smallest + "spacing 9223372036854775807 mm\nwalker 1 N\nwalker 1 N")
    == Mistake { line: 7, problem: :too_large }
}

expect parse("plank 4 m") fails Mistake { line: some(1), problem: :bad_beam }
expect parse("plank 0 m 1 kg") fails Mistake { line: some(1), problem: :zero }
expect parse("") fails Mistake { line: none, problem: :no_beam }
expect parse("plank 4 m 0 N\nsupport 2 m") fails Mistake { line: none, problem: :too_few_supports }
expect parse(smallest.replace("walker", "#")) fails Mistake { line: none, problem: :no_walkers }

expect parse(smallest + "spacing 9223372036854775807 mm\nwalker 1 N") fails Mistake {
  line: none,
  problem: :too_large,
}

test "too many frames are refused with the default step too, and after any other mistake" {
  queue = smallest + "spacing 5 m\n" + "walker 70 kg\n".repeat(300)
  expect mistake_in(queue) == Mistake { line: none, problem: :too_many_frames }
  expect mistake_in(queue + "step 1 m") is none
  expect mistake_in(queue + "support 5 m")?.problem == :support_off_beam
}

test "the gap between two walkers has no frames, so it doesn't count toward the limit" {
  expect mistake_in(smallest + "step 1 mm\nspacing 4000 m\nwalker 70 kg") is none
}

test "a walker over a support counts toward the limit, unless that's a step already" {
  text = "plank 39.994 m 0 N\nsupport 0 m\nsupport 20 m\nwalker 1 N\nstep 2 mm\n"
  expect schedule.leads(parse(text + "support 2 mm")).size == 20_000
  expect mistake_in(text + "support 3 mm") == Mistake { line: none, problem: :too_many_frames }
}

type Step = Int where 1 <= it <= 7
type Spacing = Int where 0 <= it <= 200_000

// This halves its way to the length at which the frames pass the limit, and checks each on the way.
test "a scene is refused just when its whole walk has more than 20000 frames" (
  step: Step,
  spacings: [Spacing; 3],
) {
  var rest = "0 N\nsupport 0 mm\nsupport 1 mm\nwalker 1 N\n"
  for spacing in spacings { rest.add("spacing {spacing} mm\nwalker 1 N\n") }
  var accepted = 1, refused = 20_000 * step
  while accepted + 1 < refused {
    length = (accepted + refused) / 2
    text = "plank {length} mm {rest}"
    is_too_long = schedule.leads(Scene { ..parse("{text}step 1000 m"), step }).size > 20_000
    expect (mistake_in("{text}step {step} mm") is not none) == is_too_long
    if is_too_long { refused = length } else { accepted = length }
  }
}

test "a damaged description is read or refused, and never panics" (position: u8, byte: u8) {
  var bytes = copy (smallest + "spacing 1 m\nwalker 9 N Bo\nstep 5 cm").bytes
  bytes[Int(position) % bytes.size] = byte
  _ = parse(bytes.utf8_lossy()) catch _ { return }
}

expect ["2.35m", "235cm", "2350mm", "0m"].map(read_distance) == [2350, 2350, 2350, 0]

expect ["2.35 m", "2.35", "-1mm", "0.5mm", "1mmm", "mm", ""].all(
  text => read_distance(text) is none
)
