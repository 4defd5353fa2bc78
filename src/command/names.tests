// The names that the command accepts and refuses, and how it shows them.
import server/scenarios { CommandResult, read_file_bytes, run_command, write_file }
import ../main { outcome_of, refusal, saved_picture, with_tool }
import ../reading { Reader }

test "a machine that's entered twice is a mistake at the later line" with scenarios {
  with_tool(() => {
    write_file(
      "scene.txt",
      """
        area 0 0 200 120
        source Generator: 50 50 7 84 82 77 73 70 67 62 55
        address 4 Mill Lane: 120 50
        # The second complaint
        source   Generator : 51 50 7 84 82 77 73 70 67 62 55
        """,
    )
    expect run_command("scene.txt map")
      == refusal(1, "scene.txt:5: the name is already used by an earlier source")
    expect read_file_bytes("map") is none
  })
}

test "twin machines both count, and barriers and addresses may share a name" with scenarios {
  with_tool(() => {
    write_file(
      "scene.txt",
      """
        area 0 0 200 120
        source Generator 1: 50 50 7 84 82 77 73 70 67 62 55
        source Generator 2: 50 50 7 84 82 77 73 70 67 62 55
        wall Screen: 70 30 70 70 10
        wall Screen: 90 30 90 70 10
        wall Shed: 40 50 60 50 20
        address Mill Lane: 120 50
        address Mill Lane: 50 110
        """,
    )
    expect run_command("scene.txt map --size 100") == CommandResult {
      stdout: """
        Address    dB(A)    63   125   250   500    1k    2k    4k    8k  Loudest source
        Mill Lane   49.0  57.0  55.0  50.0  46.0  43.0  40.0  35.0  28.0  Generator 1 (46.0)
        Mill Lane   60.3  68.3  66.3  61.3  57.3  54.3  51.3  46.3  39.3  Generator 1 (57.3)

        """,
    }
  })
}

test "names with other letters and signs are on the map, and in the table as written"
    with scenarios {
  with_tool(() => {
    write_file("map", "")
    write_file(
      "scene.txt",
      """
        title Großmarkt “Nord” [draft]: 50% load @ night
        area 0 0 200 120
        source Søren’s generator: 50 50 7 84 82 77 73 70 67 62 55
        address Hauptstraße 4: 120 80
        address Flat 2E: 120 30
        address Flat 2F: 150 55
        """,
    )
    expect run_command("scene.txt map --size 500") == CommandResult {
      stdout: """
        Address        dB(A)    63   125   250   500    1k    2k    4k    8k  Loudest source
        Hauptstraße 4   55.3  63.3  61.3  56.3  52.3  49.3  46.3  41.3  34.3  Søren’s generator (55.3)
        Flat 2E         55.7  63.7  61.7  56.7  52.7  49.7  46.7  41.7  34.7  Søren’s generator (55.7)
        Flat 2F         52.9  60.9  58.9  53.9  49.9  46.9  43.9  38.9  31.9  Søren’s generator (52.9)

        """,
    }

    reader = Reader(saved_picture())
    expect reader.find("Großmarkt “Nord” [draft]: 50% load @ night", :title).size == 1
    expect reader.find("Søren’s generator", :name).size == 1
    expect reader.find("Hauptstraße 4: 55.3", :name).size == 1
    expect reader.find("Flat 2E", :name).size == 1 and reader.find("Flat 2F", :name).size == 1
  })
}

test "a name may have a time, or a colon that a word follows" with scenarios {
  text = """
    area 0 0 100 100
    source Bar at 23:30: 10 10 5 80 80 80 80 80 80 80 80
    source Tram stop: east: 90 90 10 72 68 64 62 60 56 50 42
    wall Fence 2:30 0 30 20 10
    address Block A: Flat 2: 50 10
    address Flat #2: 52 84
    limit Night: 22:00-07:00: 60
    """
  printed = """
    Address          dB(A)    63   125   250   500    1k    2k    4k    8k  Loudest source
    Block A: Flat 2   59.1  55.5  53.7  52.7  52.5  52.3  52.1  52.0  51.9  Bar at 23:30 (58.9)
    Flat #2           62.8  61.5  58.9  57.1  56.6  56.2  55.7  55.5  55.4  Bar at 23:30 (62.4)

    Address          Limit               Band   Level  Allowed  Verdict
    Block A: Flat 2  Night: 22:00-07:00  dB(A)   59.1     60.0  within
    Flat #2          Night: 22:00-07:00  dB(A)   62.8     60.0  over by 2.8

    Source           Cut  Needed for
    Bar at 23:30     3.3  Flat #2, dB(A)
    Tram stop: east  0.0  -

    """
  with_tool(() => { expect outcome_of(text) == CommandResult { stdout: printed } })
}

test "a name may have a date or seconds, and a figure needs no space before it" with scenarios {
  text = """
    area 0 0 100 100
    source Bar, 23:00, 5 Jan: 10 10 5 80 78 75 72 70 66 60 52
    address At 9:15 5th Ave: 50 10
    address Flat 2: No. 10: 20 80
    address Unit #3: Elm St: 90 90
    limit Homes 22:00:00-06:59:59: 55
    limit Zone 2:60
    limit R1:45
    zone Zone 2: 0 70  40 70  40 100  0 100
    zone R1:80 80  100 80  100 100  80 100
    """
  printed = """
    Address          dB(A)    63   125   250   500    1k    2k    4k    8k  Loudest source
    At 9:15 5th Ave   56.8  61.9  59.9  56.9  53.9  51.9  47.9  41.9  33.9  Bar, 23:00, 5 Jan (56.8)
    Flat 2: No. 10    51.8  57.0  55.0  52.0  49.0  47.0  43.0  37.0  29.0  Bar, 23:00, 5 Jan (51.8)
    Unit #3: Elm St   47.7  52.9  50.9  47.9  44.9  42.9  38.9  32.9  24.9  Bar, 23:00, 5 Jan (47.7)

    Address          Limit                    Band   Level  Allowed  Verdict
    At 9:15 5th Ave  Homes 22:00:00-06:59:59  dB(A)   56.8     55.0  over by 1.8
    Flat 2: No. 10   Zone 2                   dB(A)   51.8     60.0  within
    Unit #3: Elm St  R1                       dB(A)   47.7     45.0  over by 2.7

    Source             Cut  Needed for
    Bar, 23:00, 5 Jan  2.7  Unit #3: Elm St, dB(A)

    """
  with_tool(() => { expect outcome_of(text) == CommandResult { stdout: printed } })
}

const numbers_twice =
  "two colons are followed by numbers: give each entry or comment its own line, "
    + "or reword the name so that no number follows a colon in it"

test "a mistyped entry with a note is a mistake, and so is a name that looks like one"
    with scenarios {
  start = "area 0 0 100 100\nsource Bar: 10 10 5 80 80 80 80 80 80 80 80"
  line = each(
    "wall Screen: 60.25 0 60.25 20 10  # was: 30 0 30 20 10",
    "address Home: 52, 84  # was: 12 10",
    "source Club: -.5 10 5 90 90 90 90 90 90 90  # last week: 60 10 5 70 70 70 70 70 70 70 70",
    "address Flat: 2nd floor: 52 84",
    "address Flat 2:30 40  # was: 5 8",
  )
  with_tool(() => {
    expect outcome_of("{start}\n{line}\naddress Home: 50 10\nlimit Homes: 60\n")
      == refusal(1, "scene.txt:3: {numbers_twice}")
    expect read_file_bytes("map") is none
  })
}

test "a printed minus before a note is a mistake, and so is a time with no figure" with scenarios {
  start = "area 0 0 100 100\nsource Bar: 10 10 5 80 78 75 72 70 66 60 52"
  (lines, message) = each(
    (
      "address Lodge: 50 10\n# Pasted from a report\naddress Home: −52 84  # was: 12 10",
      "5: {numbers_twice}",
    ),
    (
      "address Home: 50 10\nlimit Homes 22:00-07:00",
      "4: expected a name, a colon and then the numbers",
    ),
  )
  with_tool(() => {
    expect outcome_of("{start}\n{lines}\n") == refusal(1, "scene.txt:{message}")
  })
}
