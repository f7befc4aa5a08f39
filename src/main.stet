// span [FILE] [--out PATH] [--time DURATION] [--shear] [--table | --after DISTANCE]
//
// Reads the description of a beam and its walkers, and writes an animated SVG of the crossing, a
// still of one moment, or a table of its figures.
import cli
import io
import system
import ./crossing
import ./description
import ./film { View }
import ./findings { Findings }
import ./procession
import ./scene { Millimetres, Scene }
import ./sheet
import ./still { Still }
import ./wording

type CrossingTime = Duration where it > 0s, "has to be more than zero"

// How far the leader has walked.
data Distance { lead: Millimetres }

Distance is Shown {
  fn text(self) -> Text { "{@lead}mm" }
}

Distance is FromText {
  misfit = "has to be 0 or more whole millimetres, in m, cm or mm, as in 2.35m"
  fn read(text: Str) -> Distance? { Distance { lead: try description.read_distance(text) } }
}

// Animates a beam bending as walkers cross it, from the description in FILE or on standard input.
data Options {
  file: cli.File?,
  out: cli.File?,           // save the SVG or the table here, and don't print it
  time: CrossingTime = 6s,  // how long one walker takes to cross
  shear: Bool,              // show the shear as well as the bending
  table: Bool,              // make a CSV table of the worst figures, instead of the SVG
  after: Distance?,         // draw a still of when the leader has walked this far, as in 2.35m
} where after is none or not table, "--after can't be used with --table"

Options is cli.Cli {
  file as "FILE", out as "-o --out PATH", after as "--after DISTANCE"
}

// The ways that a run can fail. Each one holds the message for the user.
type Failure =
  | bad_description(Text)
  | read_failed(Text)
  | past_the_end(Text)
  | out_is_input
  | write_failed(Text)

fn parse_scene(bytes: [u8]) -> Scene {
  text = bytes.utf8() else fail Failure.bad_description("the description isn't UTF-8 text")
  description.parse(text) catch mistake {
    place = if mistake.line is some(line) { "line {line}: " } else { "" }
    fail Failure.bad_description("{place}{mistake.problem.message}")
  }
}

// This goes by what's in the file, since a pipe doesn't say which file it came from.
fn holds_description(path: Path, source: [u8]) -> Bool {
  stat = io.stat(path) else return false
  stat.kind == :file and stat.size == source.size and io.read(path) == source
}

fn run(options: Options) {
  source = io.reader_or_stdin(options.file?.path()).read_all() catch e {
    fail Failure.read_failed("{e}")
  }

  scene = parse_scene(source)
  end = procession.end_of_walk(scene)
  if options.after is some(after) and after.lead > end {
    fail Failure.past_the_end("--after is past the end of the walk, which is {wording.when(end)}")
  }

  if options.out is some(out) {
    is_input = holds_description(out.path(), source) catch e { fail Failure.write_failed("{e}") }
    if is_input { fail Failure.out_is_input }
  }

  crossed = crossing.cross(scene)
  found = Findings(scene.beam, crossed, options.shear)
  still = options.after.map(after => Still.at(scene, crossed, after.lead))
  (name, output) = if options.table {
    ("table", sheet.csv(scene.beam, crossed.frames))
  } else {
    view: View = if still is some(shown) { :still(shown) } else { :animation(options.time) }
    ("SVG", film.svg(scene, crossed, found, view))
  }

  io.save_or_print(options.out?.path(), add => add(output)) catch e {
    fail Failure.write_failed("couldn't write the {name}: {e}")
  }

  for line in wording.summary(scene, crossed, found, still) { io.print_error(line) }
}

fn report_error(exit_code: u8, message: Str) -> u8 {
  io.report(exit_code, "span: {system.unquoted_line(message)}")
}

// In `FILE --after 2.35 m`, the unit is taken for a second file before the distance is looked at.
fn report_wrong_option(error: cli.Error) -> u8 {
  words = Env.args().map(argument => "{argument}")
  has_loose_unit = error.reason == :too_many
    and words.any(word => word.starts_with("--after"))
    and words.any(word => word is "m" | "cm" | "mm")
  if not has_loose_unit { return cli.report(error) }
  cli.report(cli.invalid("span", "--after takes no space before its unit, as in 2.35m"))
}

fn main() -> u8 {
  options = cli.read<Options>("span") catch e { return report_wrong_option(e) }
  run(options) catch failure {
    return match failure {
      :bad_description(message) => report_error(1, message)
      :read_failed(message) | :past_the_end(message) => report_error(2, message)
      :out_is_input => report_error(2, "--out would overwrite the description")
      :write_failed(message) => report_error(3, message)
    }
  }

  0
}
