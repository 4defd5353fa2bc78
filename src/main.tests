// These tests run the real main on a simulated machine. So do those in command/, which has a file
// for each topic and uses the helpers here.
import server/scenarios { CommandResult, read_file_bytes, run_command, write_file }
import ./canvas { Canvas }
import ./reading
import ./samples

// Worked by hand: 80 dB in every octave is 87.0 dB(A). Midway, each source is 14.0 dB down. Behind
// the fence, the pump is 20 + 15 dB down and the fan is 26.0 + 15 dB down.
pub const yard = """
  area -120 -40 120 40
  source Pump:   0 0  10  80 80 80 80 80 80 80 80
  source Fan:  100 0  10  80 80 80 80 80 80 80 80
  wall Fence: -20 -10 -20 10  15
  address Midway: 50 0
  address Behind the fence: -100 0
  address By the fan: 100 10
  """

pub const yard_table = """
  Address           dB(A)    63   125   250   500    1k    2k    4k    8k  Loudest source
  Midway             76.0  69.0  69.0  69.0  69.0  69.0  69.0  69.0  69.0  Pump (73.0)
  Behind the fence   53.0  46.0  46.0  46.0  46.0  46.0  46.0  46.0  46.0  Pump (52.0)
  By the fan         87.0  80.0  80.0  80.0  80.0  80.0  80.0  80.0  80.0  Fan (87.0)

  """

pub fn with_tool(commands: fn()) {
  files = [("yard", yard), ("typo", "area 0 0 9 9\nwal A: 0 0 1 1 5"), ("empty", "")]
  scenarios.run(main, autostart: false, files: files.map(x => (x.0, x.1.bytes)), commands)
}

// Runs the command on a scene. The tables don't depend on the map's size.
pub fn outcome_of(text: Str) -> CommandResult {
  write_file("scene.txt", text)
  run_command("scene.txt map --size 100")
}

pub fn refusal(exit_code: u8, message: Str) -> CommandResult {
  CommandResult { exit_code, stderr: "noise-map: {message}\n" }
}

pub fn saved_picture() -> Canvas {
  reading.from_ppm(read_file_bytes("map") else panic("the map was saved"))
}

test "it prints the level at each address" with scenarios {
  with_tool(() => {
    expect run_command("yard map --size 120") == CommandResult { stdout: yard_table }
  })
}

test "behind walls side by side, only the greater loss counts" with scenarios {
  printed = """
    Address  dB(A)    63   125   250   500    1k    2k    4k   8k  Loudest source
    School    32.1  41.5  36.5  29.5  29.5  27.5  23.5  16.5  7.5  Bar (32.1)

    """
  with_tool(() => {
    expect outcome_of(samples.walls_side_by_side) == CommandResult { stdout: printed }
  })
}

test "a Windows file is read, and a wall shields at a joint but not what's on it" with scenarios {
  text = """
    area 0 0 100 100
    source Wall fan: 20 50 5 80 78 75 72 70 66 60 52
    wall Gable: 20 40 20 60 25
    wall Yard: 40 30 50 50 10
    wall Yard: 50 50 40 70 12
    address\tWest of\tthe gable:\t0\t50
    address Through the joint: 80 50
    address On the yard wall: 45 40
    address Beside the fan: 20.3 50
    """
  printed = """
    Address            dB(A)    63   125   250   500    1k    2k    4k    8k  Loudest source
    West of the gable   62.8  68.0  66.0  63.0  60.0  58.0  54.0  48.0  40.0  Wall fan (62.8)
    Through the joint   41.2  46.4  44.4  41.4  38.4  36.4  32.4  26.4  18.4  Wall fan (41.2)
    On the yard wall    60.2  65.4  63.4  60.4  57.4  55.4  51.4  45.4  37.4  Wall fan (60.2)
    Beside the fan      88.8  94.0  92.0  89.0  86.0  84.0  80.0  74.0  66.0  Wall fan (88.8)

    """
  from_windows = "\u{feff}{text}\n".replace("\n", "\r\n")
  with_tool(() => {
    expect outcome_of(from_windows) == CommandResult { stdout: printed }
  })
}

test "it saves the map as a PPM" with scenarios {
  with_tool(() => {
    expect run_command("yard map --size 120").exit_code == 0
    picture = read_file_bytes("map") else panic("the map was saved")
    header = "P6\n688 212\n255\n"
    expect picture.starts_with(header)
    expect picture.size == header.size + 3 * 688 * 212
  })
}

test "it says what's wrong with a scene, and where" with scenarios {
  with_tool(() => {
    expect run_command("typo map") == refusal(
      1,
      "typo:2: a line begins with title, area, source, wall, berm, address, limit, zone or exempt",
    )
    expect run_command("empty map")
      == refusal(1, "empty: there is no area line, to say what the map covers")
    expect run_command("missing map") == refusal(2, "\"missing\": no such file or folder")
  })
}

test "options that are out of range are refused" with scenarios {
  with_tool(() => {
    for options in ["--step 0", "--size 99", "--size 10001", "--lowest 81", "--highest 201"] {
      expect run_command("yard map {options}").exit_code == 2
    }

    expect read_file_bytes("map") is none
  })
}
