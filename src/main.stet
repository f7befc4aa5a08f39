// span [FILE] [--out PATH] [--time DURATION] [--shear] [--table]
//
// Reads the description of a beam and its walkers, and writes an animated SVG of the crossing, or a
// table of its figures.
import cli
import io
import system
import ./crossing
import ./description
import ./film
import ./scene { Scene }
import ./sheet
import ./wording

type CrossingTime = Duration where it > 0s, "has to be more than zero"

// Animates a beam bending as walkers cross it, from the description in FILE or on standard input.
data Options {
  file: cli.File?,
  out: cli.File?,           // save the SVG or the table here, and don't print it
  time: CrossingTime = 6s,  // how long one walker takes to cross
  shear: Bool,              // show the shear as well as the bending
  table: Bool,              // make a CSV table of the worst figures, instead of the SVG
}

Options is cli.Cli { file as "FILE", out as "-o --out PATH" }

// The ways that a run can fail. Each one holds the message for the user.
type Failure = bad_description(Text) | read_failed(Text) | out_is_input | write_failed(Text)

fn parse_scene(bytes: [u8]) -> Scene {
  text = bytes.utf8() else fail Failure.bad_description("the description isn't UTF-8 text")
  description.parse(text) catch mistake {
    place = if mistake.line is some(line) { "line {line}: " } else { "" }
    fail Failure.bad_description("{place}{mistake.problem.message}")
  }
}

// This goes by what's in the file, since a pipe doesn't say which file it came from.
fn holds_description(path: Path, source: [u8]) -> Bool {
  stat = io.stat(path) else return false
  stat.kind == :file and stat.size == source.size and io.read(path) == source
}

fn run(options: Options) {
  source = io.reader_or_stdin(options.file?.path()).read_all() catch e {
    fail Failure.read_failed("{e}")
  }

  scene = parse_scene(source)
  if options.out is some(out) {
    is_input = holds_description(out.path(), source) catch e { fail Failure.write_failed("{e}") }
    if is_input { fail Failure.out_is_input }
  }

  crossed = crossing.cross(scene)
  (name, output) = if options.table {
    ("table", sheet.csv(scene.beam, crossed.frames))
  } else {
    ("SVG", film.svg(scene, crossed, options.time, options.shear))
  }

  io.save_or_print(options.out?.path(), add => add(output)) catch e {
    fail Failure.write_failed("couldn't write the {name}: {e}")
  }

  for line in wording.summary(scene, crossed, options.shear) { io.print_error(line) }
}

fn report_error(exit_code: u8, message: Str) -> u8 {
  io.report(exit_code, "span: {system.unquoted_line(message)}")
}

fn main() -> u8 {
  options = cli.read<Options>("span") catch e { return cli.report(e) }
  run(options) catch failure {
    return match failure {
      :bad_description(message) => report_error(1, message)
      :read_failed(message) => report_error(2, message)
      :out_is_input => report_error(2, "--out would overwrite the description")
      :write_failed(message) => report_error(3, message)
    }
  }

  0
}
