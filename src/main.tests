// These tests run the real main on a simulated machine.
import file_details
import shading { Rgb }
import vectors { vec2 }
import server/scenarios {
  CommandResult, main_host, read_file, read_file_bytes, run_command, start_command, write_file,
}
import ./canvas { Canvas, Spot }
import ./reading { Reader }
import ./samples

// Worked by hand: 80 dB in every octave is 87.0 dB(A). Midway, each source is 14.0 dB down. Behind
// the fence, the pump is 20 + 15 dB down and the fan is 26.0 + 15 dB down.
const yard = """
  area -120 -40 120 40
  source Pump:   0 0  10  80 80 80 80 80 80 80 80
  source Fan:  100 0  10  80 80 80 80 80 80 80 80
  wall Fence: -20 -10 -20 10  15
  address Midway: 50 0
  address Behind the fence: -100 0
  address By the fan: 100 10
  """

const yard_table = """
  Address           dB(A)    63   125   250   500    1k    2k    4k    8k  Loudest source
  Midway             76.0  69.0  69.0  69.0  69.0  69.0  69.0  69.0  69.0  Pump (73.0)
  Behind the fence   53.0  46.0  46.0  46.0  46.0  46.0  46.0  46.0  46.0  Pump (52.0)
  By the fan         87.0  80.0  80.0  80.0  80.0  80.0  80.0  80.0  80.0  Fan (87.0)

  """

fn with_tool(commands: fn()) {
  files = [
    ("yard", yard),
    ("typo", "area 0 0 9 9\nwal A: 0 0 1 1 5"),
    ("empty", ""),
    ("street", street),
  ]
  scenarios.run(main, autostart: false, files: files.map(x => (x.0, x.1.bytes)), commands)
}

fn refusal(exit_code: u8, message: Str) -> CommandResult {
  CommandResult { exit_code, stderr: "noise-map: {message}\n" }
}

test "it prints the level at each address" with scenarios {
  with_tool(() => {
    expect run_command("yard map --size 120") == CommandResult { stdout: yard_table }
  })
}

test "it says what's wrong with a scene, and where" with scenarios {
  with_tool(() => {
    expect run_command("typo map") == refusal(
      1,
      "typo:2: a line begins with title, area, source, wall, berm, address, limit, zone or exempt",
    )
    expect run_command("empty map")
      == refusal(1, "empty: there is no area line, to say what the map covers")
    expect run_command("missing map") == refusal(2, "\"missing\": no such file or folder")
  })
}

test "a machine that's entered twice is a mistake at the later line" with scenarios {
  with_tool(() => {
    write_file(
      "scene.txt",
      """
        area 0 0 200 120
        source Generator: 50 50 7 84 82 77 73 70 67 62 55
        address 4 Mill Lane: 120 50
        # The second complaint
        source   Generator : 51 50 7 84 82 77 73 70 67 62 55
        """,
    )
    expect run_command("scene.txt map")
      == refusal(1, "scene.txt:5: the name is already used by an earlier source")
    expect read_file_bytes("map") is none
  })
}

test "twin machines both count, and barriers and addresses may share a name" with scenarios {
  with_tool(() => {
    write_file(
      "scene.txt",
      """
        area 0 0 200 120
        source Generator 1: 50 50 7 84 82 77 73 70 67 62 55
        source Generator 2: 50 50 7 84 82 77 73 70 67 62 55
        wall Screen: 70 30 70 70 10
        wall Screen: 90 30 90 70 10
        wall Shed: 40 50 60 50 20
        address Mill Lane: 120 50
        address Mill Lane: 50 110
        """,
    )
    expect run_command("scene.txt map --size 100") == CommandResult {
      stdout: """
        Address    dB(A)    63   125   250   500    1k    2k    4k    8k  Loudest source
        Mill Lane   49.0  57.0  55.0  50.0  46.0  43.0  40.0  35.0  28.0  Generator 1 (46.0)
        Mill Lane   60.3  68.3  66.3  61.3  57.3  54.3  51.3  46.3  39.3  Generator 1 (57.3)

        """,
    }
  })
}

test "names with other letters and signs are on the map, and in the table as written"
    with scenarios {
  with_tool(() => {
    write_file("map", "")
    write_file(
      "scene.txt",
      """
        title Großmarkt “Nord” [draft]: 50% load @ night
        area 0 0 200 120
        source Søren’s generator: 50 50 7 84 82 77 73 70 67 62 55
        address Hauptstraße 4: 120 80
        address Flat 2E: 120 30
        address Flat 2F: 150 55
        """,
    )
    expect run_command("scene.txt map --size 500") == CommandResult {
      stdout: """
        Address        dB(A)    63   125   250   500    1k    2k    4k    8k  Loudest source
        Hauptstraße 4   55.3  63.3  61.3  56.3  52.3  49.3  46.3  41.3  34.3  Søren’s generator (55.3)
        Flat 2E         55.7  63.7  61.7  56.7  52.7  49.7  46.7  41.7  34.7  Søren’s generator (55.7)
        Flat 2F         52.9  60.9  58.9  53.9  49.9  46.9  43.9  38.9  31.9  Søren’s generator (52.9)

        """,
    }

    reader = Reader(saved_picture())
    expect reader.find("Großmarkt “Nord” [draft]: 50% load @ night", :title).size == 1
    expect reader.find("Søren’s generator", :name).size == 1
    expect reader.find("Hauptstraße 4: 55.3", :name).size == 1
    expect reader.find("Flat 2E", :name).size == 1 and reader.find("Flat 2F", :name).size == 1
  })
}

test "it saves the map as a PPM" with scenarios {
  with_tool(() => {
    expect run_command("yard map --size 120").exit_code == 0
    picture = read_file_bytes("map") else panic("the map was saved")
    header = "P6\n688 212\n255\n"
    expect picture.starts_with(header)
    expect picture.size == header.size + 3 * 688 * 212
  })
}

test "the map never overwrites the scene" with scenarios {
  with_tool(() => {
    expect run_command("yard ./yard") == refusal(2, "the map would overwrite the scene")
    expect read_file("yard") == yard
  })
}

const friday = """
  title Friday
  area 0 0 200 120
  source Generator: 50 50 7 84 82 77 73 70 67 62 55
  address 4 Mill Lane: 120 50
  """

const saturday = """
  title Saturday
  area 0 0 200 120
  source The Anchor bar: 150 60 3 88 83 76 76 74 70 63 54
  address 4 Mill Lane: 120 50
  """

fn not_a_picture(name: Str) -> CommandResult {
  refusal(2, "the map would overwrite {name}, which isn't a PPM picture")
}

test "naming a second scene as the map loses neither, and then each can be mapped" with scenarios {
  with_tool(() => {
    write_file("friday.txt", friday)
    write_file("saturday.txt", saturday)
    expect run_command("friday.txt saturday.txt") == not_a_picture("saturday.txt")
    expect read_file("saturday.txt") == saturday

    expect run_command("saturday.txt map.ppm") == CommandResult {
      stdout: """
        Address      dB(A)    63   125   250   500    1k    2k    4k    8k  Loudest source
        4 Mill Lane   58.1  67.5  62.5  55.5  55.5  53.5  49.5  42.5  33.5  The Anchor bar (58.1)

        """,
    }

    expect run_command("friday.txt map.ppm") == CommandResult {
      stdout: """
        Address      dB(A)    63   125   250   500    1k    2k    4k    8k  Loudest source
        4 Mill Lane   56.0  64.0  62.0  57.0  53.0  50.0  47.0  42.0  35.0  Generator (56.0)

        """,
    }
  })
}

test "a note isn't taken for a picture by its name or its first letters" with scenarios {
  with_tool(() => {
    write_file("notes.ppm", "P6 permit, renewed in May\n")
    expect run_command("yard notes.ppm --size 100") == not_a_picture("notes.ppm")
    expect read_file("notes.ppm") == "P6 permit, renewed in May\n"
  })
}

test "whatever a file holds, it's replaced just if it's empty or its first line is P6" (
  rest: List<u8>,
) with scenarios {
  contents = concat([each("", "P", "P6", "P6\n", "P6\r\n", "P3\n", "\nP6\n"), rest])
  with_tool(() => {
    write_file("map", contents)
    outcome = run_command("yard map --size 100")
    if contents.is_empty() or contents.split('\n').first() == "P6".bytes {
      expect outcome == CommandResult { stdout: yard_table }
      expect (read_file_bytes("map") else []).starts_with("P6\n688 206\n255\n")
    } else {
      expect outcome == not_a_picture("map")
      expect read_file_bytes("map") == contents
    }
  })
}

test "a map replaces an older one, unless the scene is refused" with scenarios {
  with_tool(() => {
    write_file("map", "P6\nlast week's")
    expect run_command("typo map").exit_code == 1
    expect read_file("map") == "P6\nlast week's"

    expect run_command("yard map --size 120").exit_code == 0
    expect saved_picture().height == 212
  })
}

test "a file that can be written but not read is left alone, unless it's empty" with scenarios {
  with_tool(() => {
    write_file("map", "P6\nlast week's")
    write_file("blank", "")
    file_details.chmod("map", 0o200)
    file_details.chmod("blank", 0o200)

    expect run_command("yard map --size 100")
      == refusal(2, "the map would overwrite map, which can't be read: access is denied")
    expect read_file("map") == "P6\nlast week's"
    expect run_command("yard blank --size 100") == CommandResult { stdout: yard_table }
  })
}

test "a map whose path can't be looked at is a map that wasn't saved" with scenarios {
  with_tool(() => {
    main_host().edit_disk(disk => { disk.denied = ["locked", "locked/map"] })
    expect run_command("yard locked/map --size 120")
      == refusal(3, "the map wasn't saved: \"locked/map\": access is denied")
  })
}

test "a closed pipe ends it quietly, with the map saved" with scenarios {
  with_tool(() => {
    command = start_command("yard map --size 120")
    command.close_output()
    expect command.wait_for_exit(1m) == 141
    expect command.stderr() == ""
    expect saved_picture().height == 212
  })
}

test "it says when the map can't be saved" with scenarios {
  with_tool(() => {
    expect run_command("yard nowhere/map --size 120")
      == refusal(3, "the map wasn't saved: \"nowhere/map\": no such file or folder")
  })
}

test "options that are out of range are refused" with scenarios {
  with_tool(() => {
    for options in ["--step 0", "--size 99", "--size 10001", "--lowest 81", "--highest 201"] {
      expect run_command("yard map {options}").exit_code == 2
    }

    expect read_file_bytes("map") is none
  })
}

// Runs the command on a scene. The tables don't depend on the map's size.
fn outcome_of(text: Str) -> CommandResult {
  write_file("scene.txt", text)
  run_command("scene.txt map --size 100")
}

test "a level that rounds to the figure is within it" with scenarios {
  text = """
    area 0 0 200 120
    limit Homes 22:00-07:00: 50
    source Generator: 20 60 7 84 82 77 73 70 67 62 55
    address 4 Mill Lane: 90 60
    address 8 Mill Lane: 159 60
    address 10 Mill Lane: 159.5 60
    address The farm: 400 60
    """
  printed = """
    Address       dB(A)    63   125   250   500    1k    2k    4k    8k  Loudest source
    4 Mill Lane    56.0  64.0  62.0  57.0  53.0  50.0  47.0  42.0  35.0  Generator (56.0)
    8 Mill Lane    50.0  58.0  56.0  51.0  47.0  44.0  41.0  36.0  29.0  Generator (50.0)
    10 Mill Lane   50.0  58.0  56.0  51.0  47.0  44.0  41.0  36.0  29.0  Generator (50.0)
    The farm       41.3  49.3  47.3  42.3  38.3  35.3  32.3  27.3  20.3  Generator (41.3)

    Address       Limit              Band   Level  Allowed  Verdict
    4 Mill Lane   Homes 22:00-07:00  dB(A)   56.0     50.0  over by 6.0
    8 Mill Lane   Homes 22:00-07:00  dB(A)   50.0     50.0  within
    10 Mill Lane  Homes 22:00-07:00  dB(A)   50.0     50.0  within
    The farm      Homes 22:00-07:00  dB(A)   41.3     50.0  within

    Source     Cut  Needed for
    Generator  6.0  4 Mill Lane, dB(A)

    """
  with_tool(() => { expect outcome_of(text) == CommandResult { stdout: printed } })
}

test "Canal Street has a general limit and two zones" with scenarios {
  text = """
    {samples.canal_street}
    limit Homes: 50 62 - - - - - - -
    limit Shops: 60
    limit School: 45
    zone Shops: 80 20 220 20 220 70 80 70
    zone School: 130 150 180 150 180 195 130 195
    """
  printed = """
    Address          dB(A)    63   125   250   500    1k    2k    4k    8k  Loudest source
    4 Mill Lane       50.8  62.1  57.8  51.0  48.1  45.2  41.1  34.5  26.0  The Anchor bar (48.1)
    17 Mill Lane      58.8  66.8  64.8  59.8  55.8  52.8  49.8  44.8  37.8  Generator (58.8)
    12 Canal Street   49.7  60.7  55.8  48.9  47.0  44.4  40.5  34.8  26.7  Loading dock (44.5)
    30 Canal Street   54.3  63.7  58.9  52.1  51.7  49.6  45.5  38.6  29.7  The Anchor bar (53.7)
    Alder School      47.8  57.4  53.2  47.1  44.6  42.4  39.4  34.0  26.1  Loading dock (45.0)
    Riverside Flats   51.9  58.7  54.4  49.2  49.2  47.4  43.9  38.1  29.9  The Anchor bar (47.6)

    Address          Limit   Band   Level  Allowed  Verdict
    4 Mill Lane      Homes   dB(A)   50.8     50.0  over by 0.8
    4 Mill Lane      Homes   63      62.1     62.0  over by 0.1
    17 Mill Lane     Homes   dB(A)   58.8     50.0  over by 8.8
    17 Mill Lane     Homes   63      66.8     62.0  over by 4.8
    12 Canal Street  Homes   dB(A)   49.7     50.0  within
    30 Canal Street  Shops   dB(A)   54.3     60.0  within
    Alder School     School  dB(A)   47.8     45.0  over by 2.8
    Riverside Flats  Homes   dB(A)   51.9     50.0  over by 1.9

    Source          Cut  Needed for
    Generator       8.9  17 Mill Lane, dB(A)
    The Anchor bar  2.2  Riverside Flats, dB(A)
    Café Luna       0.9  Riverside Flats, dB(A)
    Loading dock    2.3  Alder School, dB(A)

    """
  with_tool(() => { expect outcome_of(text) == CommandResult { stdout: printed } })
}

test "zones have notches, edges and overlaps, and count off the map" with scenarios {
  text = """
    area 0 0 200 120
    zone Homes: 60 0 160 0 160 100 120 100 120 40 60 40
    zone Clinic: 140 20 300 20 140 60
    zone Homes: 0 100 40 100 40 120 0 120
    limit Clinic: 50 70 56 - - - - - -
    limit Homes: 50 58 60 - - - - - -
    source Generator: 50 50 7 84 82 77 73 70 67 62 55
    address In the notch: 90 70
    address On the edge: 120 70
    address Just outside: 119.9 70
    address At a corner: 60 0
    address In both: 150 30
    address Off the map: 260 30
    address Second zone: 20 110
    """
  printed = """
    Address       dB(A)    63   125   250   500    1k    2k    4k    8k  Loudest source
    In the notch   59.9  67.9  65.9  60.9  56.9  53.9  50.9  45.9  38.9  Generator (59.9)
    On the edge    55.7  63.7  61.7  56.7  52.7  49.7  46.7  41.7  34.7  Generator (55.7)
    Just outside   55.7  63.7  61.7  56.7  52.7  49.7  46.7  41.7  34.7  Generator (55.7)
    At a corner    58.8  66.8  64.8  59.8  55.8  52.8  49.8  44.8  37.8  Generator (58.8)
    In both        52.7  60.7  58.7  53.7  49.7  46.7  43.7  38.7  31.7  Generator (52.7)
    Off the map    46.4  54.4  52.4  47.4  43.4  40.4  37.4  32.4  25.4  Generator (46.4)
    Second zone    56.4  64.4  62.4  57.4  53.4  50.4  47.4  42.4  35.4  Generator (56.4)

    Address       Limit   Band   Level  Allowed  Verdict
    In the notch  -       dB(A)   59.9        -  no limit
    On the edge   Homes   dB(A)   55.7     50.0  over by 5.7
    On the edge   Homes   63      63.7     58.0  over by 5.7
    On the edge   Homes   125     61.7     60.0  over by 1.7
    Just outside  -       dB(A)   55.7        -  no limit
    At a corner   Homes   dB(A)   58.8     50.0  over by 8.8
    At a corner   Homes   63      66.8     58.0  over by 8.8
    At a corner   Homes   125     64.8     60.0  over by 4.8
    In both       Clinic  dB(A)   52.7     50.0  over by 2.7
    In both       Homes   63      60.7     58.0  over by 2.7
    In both       Clinic  125     58.7     56.0  over by 2.7
    Off the map   Clinic  dB(A)   46.4     50.0  within
    Second zone   Homes   dB(A)   56.4     50.0  over by 6.4
    Second zone   Homes   63      64.4     58.0  over by 6.4
    Second zone   Homes   125     62.4     60.0  over by 2.4

    Source     Cut  Needed for
    Generator  8.8  At a corner, dB(A)

    """
  with_tool(() => { expect outcome_of(text) == CommandResult { stdout: printed } })
}

test "twin machines are cut alike, and a quiet one isn't cut" with scenarios {
  text = """
    area 0 0 200 120
    limit Homes: 57
    source Generator 1: 50 50 7 84 82 77 73 70 67 62 55
    source Generator 2: 50 50 7 84 82 77 73 70 67 62 55
    source Fan: 100 100 1 60 60 60 60 60 60 60 60
    address 4 Mill Lane: 120 50
    """
  printed = """
    Address      dB(A)    63   125   250   500    1k    2k    4k    8k  Loudest source
    4 Mill Lane   59.0  67.0  65.0  60.0  56.0  53.0  50.0  45.1  38.2  Generator 1 (56.0)

    Address      Limit  Band   Level  Allowed  Verdict
    4 Mill Lane  Homes  dB(A)   59.0     57.0  over by 2.0

    Source       Cut  Needed for
    Generator 1  2.0  4 Mill Lane, dB(A)
    Generator 2  2.0  4 Mill Lane, dB(A)
    Fan          0.0  -

    """
  with_tool(() => { expect outcome_of(text) == CommandResult { stdout: printed } })
}

test "a bass limit falls on the club, and spares the chiller" with scenarios {
  text = """
    area 0 0 220 160
    limit Homes: 55 65 - - - - - - -
    source Club Vibe: 20 100 10 92 84 70 62 58 52 45 38
    source Chiller: 80 140 5 70 72 73 72 70 66 60 52
    source Generator: 120 100 7 84 82 77 73 70 67 62 55
    address 1 Market Sq: 65 30
    address 9 Market Sq: 195 130
    address 2 Dock Road: 215 60
    """
  printed = """
    Address      dB(A)    63   125   250   500    1k    2k    4k    8k  Loudest source
    1 Market Sq   56.9  73.9  66.7  56.9  52.5  49.6  46.2  40.9  33.7  Generator (53.9)
    9 Market Sq   55.9  68.4  63.0  56.5  52.7  49.8  46.6  41.4  34.3  Generator (54.8)
    2 Dock Road   53.9  67.1  61.4  54.4  50.5  47.6  44.4  39.2  32.1  Generator (52.6)

    Address      Limit  Band   Level  Allowed  Verdict
    1 Market Sq  Homes  dB(A)   56.9     55.0  over by 1.9
    1 Market Sq  Homes  63      73.9     65.0  over by 8.9
    9 Market Sq  Homes  dB(A)   55.9     55.0  over by 0.9
    9 Market Sq  Homes  63      68.4     65.0  over by 3.4
    2 Dock Road  Homes  dB(A)   53.9     55.0  within
    2 Dock Road  Homes  63      67.1     65.0  over by 2.1

    Source      Cut  Needed for
    Club Vibe  11.0  1 Market Sq, 63
    Chiller     0.0  -
    Generator   0.6  9 Market Sq, dB(A)

    """
  with_tool(() => { expect outcome_of(text) == CommandResult { stdout: printed } })
}

test "a mistake in a limit or a zone is reported at its line" with scenarios {
  start = """
    area 0 0 200 120
    source Generator: 50 50 7 84 82 77 73 70 67 62 55
    address 4 Mill Lane: 120 50
    """
  (lines, message) = each(
    ("zone Shop: 0 0 100 0 100 100\nlimit Shops: 60", "4: there is no limit with the zone's name"),
    (
      "limit Homes: 45\nlimit Shops: 60\nlimit School: 40\nzone Shops: 0 0 100 0 100 100",
      "6: this limit has no zone, and nor has an earlier one",
    ),
    (
      "limit Homes: 45 62 55",
      "4: a limit has a figure in dB(A), and may then have 8 more, each a number or -",
    ),
  )
  with_tool(() => {
    expect outcome_of("{start}\n{lines}\n") == refusal(1, "scene.txt:{message}")
    expect read_file_bytes("map") is none
  })
}

const lodge = """
  area 0 0 200 100
  source Pump: 20 50 5 80 78 75 72 70 66 60 52
  """

test "an exemption with no name, or with one that no source has, is a mistake" with scenarios {
  (lines, message) = each(
    ("address Lodge: 100 50\nexempt Lodge\nlimit Day: 55", "4: there is no source with that name"),
    ("exempt\naddress Lodge: 100 50", "3: expected the name of the source that's exempt"),
  )
  with_tool(() => {
    expect outcome_of("{lodge}\n{lines}\n") == refusal(1, "scene.txt:{message}")
    expect read_file_bytes("map") is none
  })
}

test "with no limit, an exemption adds nothing to the table" with scenarios {
  printed = """
    Address  dB(A)    63   125   250   500    1k    2k    4k    8k  Loudest source
    Lodge     50.7  55.9  53.9  50.9  47.9  45.9  41.9  35.9  27.9  Pump (50.7)

    """
  with_tool(() => {
    expect outcome_of("{lodge}\naddress Lodge: 100 50\nexempt Pump\n")
      == CommandResult { stdout: printed }
  })
}

const ward = """
  area 0 0 200 100
  source Hospital generator: 60 50 5 80 78 75 72 70 66 60 52
  source Bar: 150 50 5 80 78 75 72 70 66 60 52
  address 8 Ward Street: 100 50
  """

// Worked by hand: 40 m is 18.1 dB down, so the generator alone is 56.8 dB(A), and 61.9 at 63 Hz.
test "if the exempt sources alone are over, it says where, and gives no cuts" with scenarios {
  text = "{ward}\nlimit Night: 55  61 61 - - - - - -\nexempt Hospital generator\n"
  printed = """
    Address        dB(A)    63   125   250   500    1k    2k    4k    8k  Loudest source
    8 Ward Street   58.9  64.1  62.1  59.1  56.1  54.1  50.1  44.1  36.1  Hospital generator (56.8)

    Address        Limit  Band   Level  Allowed  Verdict
    8 Ward Street  Night  dB(A)   58.9     55.0  over by 3.9
    8 Ward Street  Night  63      64.1     61.0  over by 3.1
    8 Ward Street  Night  125     62.1     61.0  over by 1.1

    No cuts are given, since the exempt sources alone put an address over.

    Address        Band   Exempt sources alone
    8 Ward Street  dB(A)  over by 1.8
    8 Ward Street  63     over by 0.9

    """
  with_tool(() => { expect outcome_of(text) == CommandResult { stdout: printed } })
}

test "the bar is cut, though the exempt generator is louder" with scenarios {
  text = "{ward}\nlimit Night: 58\nexempt Hospital generator\n"
  printed = """
    Address        dB(A)    63   125   250   500    1k    2k    4k    8k  Loudest source
    8 Ward Street   58.9  64.1  62.1  59.1  56.1  54.1  50.1  44.1  36.1  Hospital generator (56.8)

    Address        Limit  Band   Level  Allowed  Verdict
    8 Ward Street  Night  dB(A)   58.9     58.0  over by 0.9

    Source              Cut  Needed for
    Hospital generator    -  exempt
    Bar                 2.7  8 Ward Street, dB(A)

    """
  with_tool(() => { expect outcome_of(text) == CommandResult { stdout: printed } })
}

test "with the loading dock exempt, the rest of Canal Street comes down further" with scenarios {
  text = """
    {samples.canal_street}
    limit Homes 22:00-07:00: 50  62 - - - - - - -
    limit Shops: 60
    zone Shops: 80 20  220 20  220 70  80 70
    exempt Loading dock
    """
  printed = """
    Address          dB(A)    63   125   250   500    1k    2k    4k    8k  Loudest source
    4 Mill Lane       50.8  62.1  57.8  51.0  48.1  45.2  41.1  34.5  26.0  The Anchor bar (48.1)
    17 Mill Lane      58.8  66.8  64.8  59.8  55.8  52.8  49.8  44.8  37.8  Generator (58.8)
    12 Canal Street   49.7  60.7  55.8  48.9  47.0  44.4  40.5  34.8  26.7  Loading dock (44.5)
    30 Canal Street   54.3  63.7  58.9  52.1  51.7  49.6  45.5  38.6  29.7  The Anchor bar (53.7)
    Alder School      47.8  57.4  53.2  47.1  44.6  42.4  39.4  34.0  26.1  Loading dock (45.0)
    Riverside Flats   51.9  58.7  54.4  49.2  49.2  47.4  43.9  38.1  29.9  The Anchor bar (47.6)

    Address          Limit              Band   Level  Allowed  Verdict
    4 Mill Lane      Homes 22:00-07:00  dB(A)   50.8     50.0  over by 0.8
    4 Mill Lane      Homes 22:00-07:00  63      62.1     62.0  over by 0.1
    17 Mill Lane     Homes 22:00-07:00  dB(A)   58.8     50.0  over by 8.8
    17 Mill Lane     Homes 22:00-07:00  63      66.8     62.0  over by 4.8
    12 Canal Street  Homes 22:00-07:00  dB(A)   49.7     50.0  within
    30 Canal Street  Shops              dB(A)   54.3     60.0  within
    Alder School     Homes 22:00-07:00  dB(A)   47.8     50.0  within
    Riverside Flats  Homes 22:00-07:00  dB(A)   51.9     50.0  over by 1.9

    Source          Cut  Needed for
    Generator       9.1  17 Mill Lane, dB(A)
    The Anchor bar  3.9  Riverside Flats, dB(A)
    Café Luna       2.6  Riverside Flats, dB(A)
    Loading dock      -  exempt

    """
  with_tool(() => { expect outcome_of(text) == CommandResult { stdout: printed } })
}

test "exemptions may come first, be repeated and have colons" with scenarios {
  text = """
    exempt Tram stop: east
    exempt Café chiller
    area 0 0 300 200
    source Tram stop: east: 40 100 10 72 68 64 62 60 56 50 42
    source Club: 150 150 10 92 84 70 62 58 52 45 38
    source Café chiller: 230 60 3 80 76 72 68 66 62 56 48
    source Bakery fan: 180 60 2 78 76 74 72 70 66 60 52
    address 2 Elm Row: 110 100
    address 9 Elm Row: 190 100
    limit Night: 49  62 56 - - - - - -
    exempt   Tram stop: east\u{20}\u{20}
    """
  printed = """
    Address    dB(A)    63   125   250   500    1k    2k    4k    8k  Loudest source
    2 Elm Row   56.0  75.9  68.0  55.0  49.3  46.5  41.9  35.6  27.9  Club (55.0)
    9 Elm Row   56.4  75.9  68.0  55.5  50.0  47.4  42.9  36.7  28.9  Club (55.0)

    Address    Limit  Band   Level  Allowed  Verdict
    2 Elm Row  Night  dB(A)   56.0     49.0  over by 7.0
    2 Elm Row  Night  63      75.9     62.0  over by 13.9
    2 Elm Row  Night  125     68.0     56.0  over by 12.0
    9 Elm Row  Night  dB(A)   56.4     49.0  over by 7.4
    9 Elm Row  Night  63      75.9     62.0  over by 13.9
    9 Elm Row  Night  125     68.0     56.0  over by 12.0

    Source            Cut  Needed for
    Tram stop: east     -  exempt
    Club             17.1  2 Elm Row, 63
    Café chiller        -  exempt
    Bakery fan        4.5  9 Elm Row, dB(A)

    """
  with_tool(() => { expect outcome_of(text) == CommandResult { stdout: printed } })
}

test "a source's row says that it's exempt even when nobody is over" with scenarios {
  text = """
    area 0 0 200 100
    source Pump: 20 50 5 80 78 75 72 70 66 60 52
    source pump: 190 50 5 80 78 75 72 70 66 60 52
    address Lodge: 100 50
    limit Day: 55
    exempt pump
    exempt pump
    """
  printed = """
    Address  dB(A)    63   125   250   500    1k    2k    4k    8k  Loudest source
    Lodge     53.3  58.4  56.4  53.4  50.4  48.4  44.4  38.4  30.4  Pump (50.7)

    Address  Limit  Band   Level  Allowed  Verdict
    Lodge    Day    dB(A)   53.3     55.0  within

    Source  Cut  Needed for
    Pump    0.0  -
    pump      -  exempt

    """
  with_tool(() => { expect outcome_of(text) == CommandResult { stdout: printed } })
}

test "an exemption changes no level, no verdict and no pixel" with scenarios {
  limit = each("", "limit Night: 60", "limit Night: 58", "limit Night: 55")
  exemptions = each("exempt Hospital generator", "exempt Bar\nexempt Hospital generator")
  with_tool(() => {
    write_file("plain", "{ward}\n{limit}")
    write_file("exempted", "{ward}\n{limit}\n{exemptions}")
    tables = ["plain", "exempted"].map(name => {
      run_command("{name} {name}.ppm --size 300").stdout.split_text("\n\n").map(part => "{part}")
    })

    expect tables[1].first_items(2) == tables[0].first_items(2)
    expect read_file_bytes("plain.ppm") is not none
    expect read_file_bytes("exempted.ppm") == read_file_bytes("plain.ppm")
  })
}

test "a mistyped entry with a note is a mistake, and so is a name that looks like one"
    with scenarios {
  start = "area 0 0 100 100\nsource Bar: 10 10 5 80 80 80 80 80 80 80 80"
  line = each(
    "wall Screen: 60.25 0 60.25 20 10  # was: 30 0 30 20 10",
    "address Home: 52, 84  # was: 12 10",
    "source Club: -.5 10 5 90 90 90 90 90 90 90  # last week: 60 10 5 70 70 70 70 70 70 70 70",
    "address Flat: 2nd floor: 52 84",
  )
  message = "two colons are followed by numbers: give each entry or comment its own line, "
    + "or reword the name so that no number follows a colon in it"
  with_tool(() => {
    expect outcome_of("{start}\n{line}\naddress Home: 50 10\nlimit Homes: 60\n")
      == refusal(1, "scene.txt:3: {message}")
    expect read_file_bytes("map") is none
  })
}

test "a name may have a time, or a colon that a word follows" with scenarios {
  text = """
    area 0 0 100 100
    source Bar at 23:30: 10 10 5 80 80 80 80 80 80 80 80
    source Tram stop: east: 90 90 10 72 68 64 62 60 56 50 42
    wall Fence 2:30 0 30 20 10
    address Block A: Flat 2: 50 10
    address Flat #2: 52 84
    limit Night: 22:00-07:00: 60
    """
  printed = """
    Address          dB(A)    63   125   250   500    1k    2k    4k    8k  Loudest source
    Block A: Flat 2   59.1  55.5  53.7  52.7  52.5  52.3  52.1  52.0  51.9  Bar at 23:30 (58.9)
    Flat #2           62.8  61.5  58.9  57.1  56.6  56.2  55.7  55.5  55.4  Bar at 23:30 (62.4)

    Address          Limit               Band   Level  Allowed  Verdict
    Block A: Flat 2  Night: 22:00-07:00  dB(A)   59.1     60.0  within
    Flat #2          Night: 22:00-07:00  dB(A)   62.8     60.0  over by 2.8

    Source           Cut  Needed for
    Bar at 23:30     3.3  Flat #2, dB(A)
    Tram stop: east  0.0  -

    """
  with_tool(() => { expect outcome_of(text) == CommandResult { stdout: printed } })
}

test "behind walls side by side, only the greater loss counts" with scenarios {
  printed = """
    Address  dB(A)    63   125   250   500    1k    2k    4k   8k  Loudest source
    School    32.1  41.5  36.5  29.5  29.5  27.5  23.5  16.5  7.5  Bar (32.1)

    """
  with_tool(() => {
    expect outcome_of(samples.walls_side_by_side) == CommandResult { stdout: printed }
  })
}

test "an address in two zones is held to the stricter" with scenarios {
  printed = """
    Address  dB(A)    63   125   250   500    1k    2k    4k    8k  Loudest source
    Lodge     48.7  58.1  53.1  46.1  46.1  44.1  40.1  33.1  24.1  Bar (48.7)

    Address  Limit  Band   Level  Allowed  Verdict
    Lodge    Homes  dB(A)   48.7     45.0  over by 3.7

    Source  Cut  Needed for
    Bar     3.7  Lodge, dB(A)

    """
  with_tool(() => {
    expect outcome_of(samples.zone_within_zone) == CommandResult { stdout: printed }
  })
}

test "ground that's over needs no cut, if no address is on it" with scenarios {
  printed = """
    Address   dB(A)    63   125   250   500    1k    2k    4k   8k  Loudest source
    Far Farm   33.5  42.9  37.9  30.9  30.9  28.9  24.9  17.9  8.9  Bar (33.5)

    Address   Limit  Band   Level  Allowed  Verdict
    Far Farm  Homes  dB(A)   33.5     60.0  within

    Source  Cut  Needed for
    Bar     0.0  -

    """
  with_tool(() => {
    expect outcome_of("{samples.lone_bar}\nlimit Homes: 60") == CommandResult { stdout: printed }
  })
}

test "an address at a source is judged where it is, though its diamond is moved" with scenarios {
  printed = """
    Address     dB(A)    63   125   250   500    1k    2k    4k    8k  Loudest source
    Flat         82.1  91.5  86.5  79.5  79.5  77.5  73.5  66.5  57.5  Bar (82.1)
    Pump House   70.7  75.0  72.0  70.0  68.0  66.0  62.0  58.0  50.0  Pump (70.7)

    Address     Limit  Band   Level  Allowed  Verdict
    Flat        Homes  dB(A)   82.1     60.0  over by 22.1
    Pump House  Homes  dB(A)   70.7     60.0  over by 10.7

    Source   Cut  Needed for
    Bar     22.1  Flat, dB(A)
    Pump    10.7  Pump House, dB(A)

    """
  with_tool(() => {
    expect outcome_of(samples.flat_above_bar) == CommandResult { stdout: printed }
  })
}

// The rest of these tests read the saved picture, and compare it with a calculation on paper.

const street = """
  area -20 10 100 90
  source Pump:  10 65  1  80 80 80 80 80 80 80 80
  source Fan:   40 30  2  70 70 70 70 70 70 70 70
  wall Fence:   70 -900 70 900  12
  address Inn:  45 75
  address Mill: 85 50
  """

// 80 dB in every octave is 86.987 dB(A). Places are in meters.
fn level_on_paper(place: Spot) -> F64 {
  pump = 86.987 - 20 * max((place - vec2(10.0, 65.0)).length(), 1.0).log10()
  fan = 76.987 - 20 * (max((place - vec2(40.0, 30.0)).length(), 1.0) / 2).log10()
  together = 10 * (F64(10).pow(pump / 10) + F64(10).pow(fan / 10)).log10()
  if place.x > 70 { together - 12 } else { together }
}

// At --size 360, the map is 360 by 240 pixels, and the legend's bar is 27 below it.
const map_corner = vec2(164.0, 60.0)
const legend_row = 327

fn place_of(spot: Spot) -> Spot {
  vec2(-20.0, 90.0) + (spot - map_corner) * vec2(1.0, -1.0) / 3
}

fn saved_picture() -> Canvas {
  reading.from_ppm(read_file_bytes("map") else panic("the map was saved"))
}

// What the legend says that a color means.
data Swatch { color: Rgb, from: F64, below: F64 }

fn swatches(picture: Canvas, ticks: [reading.Writing]) -> List<Swatch> {
  edges = [-F64.infinity()] + ticks.map(tick => F64(tick.number())) + [F64.infinity()]
  List.filled_by(ticks.size + 1, i => {
    x = if i == 0 { ticks[0].center().x - 3 } else { ticks[i - 1].center().x + 3 }
    color = picture.at(x.to_int_clamped(0, picture.width), legend_row)
    Swatch { color, from: edges[i], below: edges[i + 1] }
  })
}

test "the options set the contours, and by the legend, the map's colors are true" with scenarios {
  (options, contours) = each(
    ("", "40 45 50 55 60 65 70 75 80"),
    ("--step 10", "40 50 60 70 80"),
    ("--lowest 52", "52 57 62 67 72 77"),
    ("--highest 57", "40 45 50 55"),
    ("--lowest -3 --highest 70 --step 14", "-3 11 25 39 53 67"),
  )
  with_tool(() => {
    expect run_command("street map --size 360 {options}").exit_code == 0
    picture = saved_picture()
    reader = Reader(picture)
    ticks = reader.numbers(:caption).filter(number => number.center().y - legend_row < 30)
    expect ticks.map(tick => tick.text).join(" ") == contours

    legend = swatches(picture, ticks)
    var checked = 0
    for y in 60..300 {
      for x in 164..524 {
        // Lines, symbols and labels have colors that aren't in the legend.
        swatch = legend.first_where(swatch => swatch.color == picture.at(x, y)) else continue
        level = level_on_paper(place_of(vec2(F64(x), F64(y)) + 0.5))
        expect swatch.from <= (level * 10).round() / 10 < swatch.below
        checked += 1
      }
    }

    expect checked > 360 * 240 * 8 / 10

    numbers = reader.numbers(:small)
    expect numbers.size >= 2
    for number in numbers {
      expect ticks.any(tick => tick.text == number.text)
      expect level_on_paper(place_of(number.center())).is_near(F64(number.number()), 0.4)
    }
  })
}

test "each address has the same level on the map as in the table" with scenarios {
  with_tool(() => {
    rows = run_command("street map --size 360").stdout.lines()[1..].map(row => row.words().list())
    reader = Reader(saved_picture())
    expect rows.map(row => row[0]) == ["Inn", "Mill"]
    for i, house in [vec2(359.0, 105.0), vec2(479.0, 180.0)] {
      expect rows[i][1] == level_on_paper(place_of(house)).to_fixed(1)
      expect reader.has_beside("{rows[i][0]}: {rows[i][1]}", :name, house)
    }
  })
}
