// The command: reads a scene, saves its map, and prints its tables.
import cli
import io
import system
import ./bands { ContourLevel, Contours, Step }
import ./grid { MapSize, View }
import ./page
import ./parser
import ./report
import ./scene { Scene }

// Saves a map of the noise in a scene as a PPM, and prints the level at each address. If the
// scene has limits, it also prints who is over them, and how far each source must come down.
data Options {
  scene_file: cli.File,
  map_file: cli.File,
  lowest: ContourLevel = 40,   // the lowest contour, in dB(A)
  highest: ContourLevel = 80,  // the highest contour, in dB(A)
  step: Step = 5,              // the decibels between contours
  size: MapSize = 1000,        // the pixels along the map's longer side
} where lowest <= highest, "--lowest is above --highest"

Options is cli.Cli { scene_file as "SCENE", map_file as "MAP" }

// The ways that a run can fail. Each one holds the message for the user.
type Failure = bad_scene(Text) | bad_file(Text) | write_failed(Text)

// Nothing is saved until the system has said that it isn't the scene that was read.
claim before io.save(path, _, _) {
  any io.read_text(scene_path, _) returned _ {
    last io.is_same_file(scene_path, path) returned false
  }
}

// Nothing is saved over an ordinary file that has something in it, unless its first line is P6.
claim before io.save(path, _, _) {
  last io.stat(path) returned found and every contents: List<u8> {
    if found is some(file) and file.kind is :file and file.size > 0 {
      if io.holds(path.display(), contents) { contents.cut('\n').0 == "P6".bytes }
    }
  }
}

claim never uses files except [files.read, io.save]

fn read_scene(file: cli.File) -> Scene {
  text = io.read_text(file.path()) catch e { fail Failure.bad_file("{e}") }
  parser.parse(text) catch mistake {
    place = if mistake.line_number is some(number) { "{file.text()}:{number}" } else { file.text() }
    fail Failure.bad_scene("{place}: {mistake.problem.message}")
  }
}

fn draw_map(site: Scene, options: Options) -> List<u8> {
  contours = Contours { lowest: options.lowest, highest: options.highest, step: options.step }
  page.draw(site, View(site.area, options.size), contours).to_ppm()
}

// Whether a file's first line is exactly P6.
fn is_picture(path: Path) -> Bool {
  file = io.open(path)
  start = file.read_exact(0, 3) else return file.read_exact(0, 2) == "P6".bytes
  start == "P6\n".bytes
}

// Drawing takes a while, so what's at the path is only looked at once the picture is ready.
fn save_map(file: cli.File, picture: [u8]) {
  path = file.path()
  found = io.stat(path) catch e { fail Failure.write_failed("the map wasn't saved: {e}") }
  if found is some(older) and older.kind is :file and older.size > 0 {
    refusal = "the map would overwrite {file.text()}"
    may_replace = is_picture(path) catch e {
      fail Failure.bad_file("{refusal}, which can't be read: {e.reason}")
    }

    if not may_replace {
      fail Failure.bad_file("{refusal}, which isn't a PPM picture")
    }
  }

  io.save(path, picture) catch e { fail Failure.write_failed("the map wasn't saved: {e}") }
}

fn run(options: Options) {
  // The map is drawn with the contours that were asked for.
  claim before page.draw(_, _, contours) {
    contours.lowest == options.lowest
      and contours.highest == options.highest
      and contours.step == options.step
  }

  site = read_scene(options.scene_file)
  map_path = options.map_file.path()

  // The scene has just been read, so a failure here is the map's.
  is_the_scene = io.is_same_file(options.scene_file.path(), map_path) catch e {
    fail Failure.write_failed("the map wasn't saved: {e}")
  }

  if is_the_scene { fail Failure.bad_file("the map would overwrite the scene") }

  save_map(options.map_file, draw_map(site, options))

  io.with_stdout(print => print(report.tables(site))) catch e {
    fail Failure.write_failed("the table is incomplete: {e}")
  }
}

fn report_error(exit_code: u8, message: Str) -> u8 {
  io.report(exit_code, "noise-map: {system.unquoted_line(message)}")
}

fn main() -> u8 {
  options = cli.read<Options>("noise-map") catch e { return cli.report(e) }
  run(options) catch failure {
    return match failure {
      :bad_scene(message) => report_error(1, message)
      :bad_file(message) => report_error(2, message)
      :write_failed(message) => report_error(3, message)
    }
  }

  0
}
