// The command: reads a scene, and prints the levels at its addresses.
import cli
import io
import system
import ./report
import ./scene { Scene }

// Prints the level at each address in a scene.
data Options { scene_file: cli.File }

Options is cli.Cli { scene_file as "SCENE" }

// The ways that a run can fail. Each one holds the message for the user.
type Failure = bad_scene(Text) | read_failed(Text) | write_failed(Text)

fn read_scene(file: cli.File) -> Scene {
  text = io.read_text(file.path()) catch e { fail Failure.read_failed("{e}") }
  scene.parse(text) catch mistake {
    place = if mistake.line_number is some(number) { "{file.text()}:{number}" } else { file.text() }
    fail Failure.bad_scene("{place}: {mistake.problem.message}")
  }
}

fn run(options: Options) {
  site = read_scene(options.scene_file)
  io.with_stdout(print => print(report.address_table(site))) catch e {
    fail Failure.write_failed("the table is incomplete: {e}")
  }
}

fn report_error(exit_code: u8, message: Str) -> u8 {
  io.report(exit_code, "noise-map: {system.unquoted_line(message)}")
}

fn main() -> u8 {
  options = cli.read<Options>("noise-map") catch e { return cli.report(e) }
  run(options) catch failure {
    return match failure {
      :bad_scene(message) => report_error(1, message)
      :read_failed(message) => report_error(2, message)
      :write_failed(message) => report_error(3, message)
    }
  }

  0
}
