// span [FILE]
//
// Reads the description of a beam and its walkers, and says how the crossing goes.
import cli
import io
import system
import ./crossing
import ./description
import ./scene { Scene }
import ./wording

// Reads the description of a beam and its walkers, from FILE or standard input.
data Options { file: cli.File? }

Options is cli.Cli { file as "FILE" }

// The ways that a run can fail. Each one holds the message for the user.
type Failure = bad_description(Text) | read_failed(Text)

fn read_scene(file: cli.File?) -> Scene {
  bytes = io.reader_or_stdin(file?.path()).read_all() catch e { fail Failure.read_failed("{e}") }
  text = bytes.utf8() else fail Failure.bad_description("the description isn't UTF-8 text")
  description.parse(text) catch mistake {
    place = if mistake.line is some(line) { "line {line}: " } else { "" }
    fail Failure.bad_description("{place}{mistake.problem.message}")
  }
}

fn run(options: Options) {
  scene = read_scene(options.file)
  for line in wording.summary(scene, crossing.cross(scene)) { Console.print(line) }
}

fn report_error(exit_code: u8, message: Str) -> u8 {
  io.report(exit_code, "span: {system.unquoted_line(message)}")
}

fn main() -> u8 {
  options = cli.read<Options>("span") catch e { return cli.report(e) }
  run(options) catch failure {
    return match failure {
      :bad_description(message) => report_error(1, message)
      :read_failed(message) => report_error(2, message)
    }
  }

  0
}
