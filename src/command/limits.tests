// The verdicts and cuts that the command prints for limits and zones.
import server/scenarios { CommandResult, read_file_bytes }
import ../main { outcome_of, refusal, with_tool }
import ../samples

test "a level that rounds to the figure is within it" with scenarios {
  text = """
    area 0 0 200 120
    limit Homes 22:00-07:00: 50
    source Generator: 20 60 7 84 82 77 73 70 67 62 55
    address 4 Mill Lane: 90 60
    address 8 Mill Lane: 159 60
    address 10 Mill Lane: 159.5 60
    address The farm: 400 60
    """
  printed = """
    Address       dB(A)    63   125   250   500    1k    2k    4k    8k  Loudest source
    4 Mill Lane    56.0  64.0  62.0  57.0  53.0  50.0  47.0  42.0  35.0  Generator (56.0)
    8 Mill Lane    50.0  58.0  56.0  51.0  47.0  44.0  41.0  36.0  29.0  Generator (50.0)
    10 Mill Lane   50.0  58.0  56.0  51.0  47.0  44.0  41.0  36.0  29.0  Generator (50.0)
    The farm       41.3  49.3  47.3  42.3  38.3  35.3  32.3  27.3  20.3  Generator (41.3)

    Address       Limit              Band   Level  Allowed  Verdict
    4 Mill Lane   Homes 22:00-07:00  dB(A)   56.0     50.0  over by 6.0
    8 Mill Lane   Homes 22:00-07:00  dB(A)   50.0     50.0  within
    10 Mill Lane  Homes 22:00-07:00  dB(A)   50.0     50.0  within
    The farm      Homes 22:00-07:00  dB(A)   41.3     50.0  within

    Source     Cut  Needed for
    Generator  6.0  4 Mill Lane, dB(A)

    """
  with_tool(() => { expect outcome_of(text) == CommandResult { stdout: printed } })
}

test "an address at a source is judged where it is, though its diamond is moved" with scenarios {
  printed = """
    Address     dB(A)    63   125   250   500    1k    2k    4k    8k  Loudest source
    Flat         82.1  91.5  86.5  79.5  79.5  77.5  73.5  66.5  57.5  Bar (82.1)
    Pump House   70.7  75.0  72.0  70.0  68.0  66.0  62.0  58.0  50.0  Pump (70.7)

    Address     Limit  Band   Level  Allowed  Verdict
    Flat        Homes  dB(A)   82.1     60.0  over by 22.1
    Pump House  Homes  dB(A)   70.7     60.0  over by 10.7

    Source   Cut  Needed for
    Bar     22.1  Flat, dB(A)
    Pump    10.7  Pump House, dB(A)

    """
  with_tool(() => {
    expect outcome_of(samples.flat_above_bar) == CommandResult { stdout: printed }
  })
}

test "Canal Street has a general limit and two zones" with scenarios {
  text = """
    {samples.canal_street}
    limit Homes: 50 62 - - - - - - -
    limit Shops: 60
    limit School: 45
    zone Shops: 80 20 220 20 220 70 80 70
    zone School: 130 150 180 150 180 195 130 195
    """
  printed = """
    Address          dB(A)    63   125   250   500    1k    2k    4k    8k  Loudest source
    4 Mill Lane       50.8  62.1  57.8  51.0  48.1  45.2  41.1  34.5  26.0  The Anchor bar (48.1)
    17 Mill Lane      58.8  66.8  64.8  59.8  55.8  52.8  49.8  44.8  37.8  Generator (58.8)
    12 Canal Street   49.7  60.7  55.8  48.9  47.0  44.4  40.5  34.8  26.7  Loading dock (44.5)
    30 Canal Street   54.3  63.7  58.9  52.1  51.7  49.6  45.5  38.6  29.7  The Anchor bar (53.7)
    Alder School      47.8  57.4  53.2  47.1  44.6  42.4  39.4  34.0  26.1  Loading dock (45.0)
    Riverside Flats   51.9  58.7  54.4  49.2  49.2  47.4  43.9  38.1  29.9  The Anchor bar (47.6)

    Address          Limit   Band   Level  Allowed  Verdict
    4 Mill Lane      Homes   dB(A)   50.8     50.0  over by 0.8
    4 Mill Lane      Homes   63      62.1     62.0  over by 0.1
    17 Mill Lane     Homes   dB(A)   58.8     50.0  over by 8.8
    17 Mill Lane     Homes   63      66.8     62.0  over by 4.8
    12 Canal Street  Homes   dB(A)   49.7     50.0  within
    30 Canal Street  Shops   dB(A)   54.3     60.0  within
    Alder School     School  dB(A)   47.8     45.0  over by 2.8
    Riverside Flats  Homes   dB(A)   51.9     50.0  over by 1.9

    Source          Cut  Needed for
    Generator       8.9  17 Mill Lane, dB(A)
    The Anchor bar  2.2  Riverside Flats, dB(A)
    Café Luna       0.9  Riverside Flats, dB(A)
    Loading dock    2.3  Alder School, dB(A)

    """
  with_tool(() => { expect outcome_of(text) == CommandResult { stdout: printed } })
}

test "zones have notches, edges and overlaps, and count off the map" with scenarios {
  text = """
    area 0 0 200 120
    zone Homes: 60 0 160 0 160 100 120 100 120 40 60 40
    zone Clinic: 140 20 300 20 140 60
    zone Homes: 0 100 40 100 40 120 0 120
    limit Clinic: 50 70 56 - - - - - -
    limit Homes: 50 58 60 - - - - - -
    source Generator: 50 50 7 84 82 77 73 70 67 62 55
    address In the notch: 90 70
    address On the edge: 120 70
    address Just outside: 119.9 70
    address At a corner: 60 0
    address In both: 150 30
    address Off the map: 260 30
    address Second zone: 20 110
    """
  printed = """
    Address       dB(A)    63   125   250   500    1k    2k    4k    8k  Loudest source
    In the notch   59.9  67.9  65.9  60.9  56.9  53.9  50.9  45.9  38.9  Generator (59.9)
    On the edge    55.7  63.7  61.7  56.7  52.7  49.7  46.7  41.7  34.7  Generator (55.7)
    Just outside   55.7  63.7  61.7  56.7  52.7  49.7  46.7  41.7  34.7  Generator (55.7)
    At a corner    58.8  66.8  64.8  59.8  55.8  52.8  49.8  44.8  37.8  Generator (58.8)
    In both        52.7  60.7  58.7  53.7  49.7  46.7  43.7  38.7  31.7  Generator (52.7)
    Off the map    46.4  54.4  52.4  47.4  43.4  40.4  37.4  32.4  25.4  Generator (46.4)
    Second zone    56.4  64.4  62.4  57.4  53.4  50.4  47.4  42.4  35.4  Generator (56.4)

    Address       Limit   Band   Level  Allowed  Verdict
    In the notch  -       dB(A)   59.9        -  no limit
    On the edge   Homes   dB(A)   55.7     50.0  over by 5.7
    On the edge   Homes   63      63.7     58.0  over by 5.7
    On the edge   Homes   125     61.7     60.0  over by 1.7
    Just outside  -       dB(A)   55.7        -  no limit
    At a corner   Homes   dB(A)   58.8     50.0  over by 8.8
    At a corner   Homes   63      66.8     58.0  over by 8.8
    At a corner   Homes   125     64.8     60.0  over by 4.8
    In both       Clinic  dB(A)   52.7     50.0  over by 2.7
    In both       Homes   63      60.7     58.0  over by 2.7
    In both       Clinic  125     58.7     56.0  over by 2.7
    Off the map   Clinic  dB(A)   46.4     50.0  within
    Second zone   Homes   dB(A)   56.4     50.0  over by 6.4
    Second zone   Homes   63      64.4     58.0  over by 6.4
    Second zone   Homes   125     62.4     60.0  over by 2.4

    Source     Cut  Needed for
    Generator  8.8  At a corner, dB(A)

    """
  with_tool(() => { expect outcome_of(text) == CommandResult { stdout: printed } })
}

test "a star's middle is outside it, and a zone that's a line covers just that" with scenarios {
  text = """
    area 0 0 200 200
    source Club: 10 10 10 92 84 70 62 58 52 45 38
    limit Homes: 50  66 - - - - - - -
    limit Star: 55
    zone Star: 100 200  160 20  0 130  200 130  40 20
    limit Lane: 44
    zone Lane: 150 180  170 180  190 180
    address Middle of the star: 100 100
    address Point of the star: 100 160
    address Foot of the star: 52 40
    address On the lane: 180 180
    address Beside the lane: 180 180.1
    """
  printed = """
    Address             dB(A)    63   125   250   500    1k    2k    4k    8k  Loudest source
    Middle of the star   49.0  69.9  61.9  47.9  39.9  35.9  29.9  22.9  15.9  Club (49.0)
    Point of the star    46.3  67.1  59.1  45.1  37.1  33.1  27.1  20.1  13.1  Club (46.3)
    Foot of the star     56.9  77.7  69.7  55.7  47.7  43.7  37.7  30.7  23.7  Club (56.9)
    On the lane          43.5  64.4  56.4  42.4  34.4  30.4  24.4  17.4  10.4  Club (43.5)
    Beside the lane      43.5  64.4  56.4  42.4  34.4  30.4  24.4  17.4  10.4  Club (43.5)

    Address             Limit  Band   Level  Allowed  Verdict
    Middle of the star  Homes  dB(A)   49.0     50.0  within
    Middle of the star  Homes  63      69.9     66.0  over by 3.9
    Point of the star   Star   dB(A)   46.3     55.0  within
    Foot of the star    Star   dB(A)   56.9     55.0  over by 1.9
    On the lane         Lane   dB(A)   43.5     44.0  within
    Beside the lane     Homes  dB(A)   43.5     50.0  within

    Source  Cut  Needed for
    Club    3.9  Middle of the star, 63

    """
  with_tool(() => { expect outcome_of(text) == CommandResult { stdout: printed } })
}

test "an address in two zones is held to the stricter" with scenarios {
  printed = """
    Address  dB(A)    63   125   250   500    1k    2k    4k    8k  Loudest source
    Lodge     48.7  58.1  53.1  46.1  46.1  44.1  40.1  33.1  24.1  Bar (48.7)

    Address  Limit  Band   Level  Allowed  Verdict
    Lodge    Homes  dB(A)   48.7     45.0  over by 3.7

    Source  Cut  Needed for
    Bar     3.7  Lodge, dB(A)

    """
  with_tool(() => {
    expect outcome_of(samples.zone_within_zone) == CommandResult { stdout: printed }
  })
}

test "twin machines are cut alike, and a quiet one isn't cut" with scenarios {
  text = """
    area 0 0 200 120
    limit Homes: 57
    source Generator 1: 50 50 7 84 82 77 73 70 67 62 55
    source Generator 2: 50 50 7 84 82 77 73 70 67 62 55
    source Fan: 100 100 1 60 60 60 60 60 60 60 60
    address 4 Mill Lane: 120 50
    """
  printed = """
    Address      dB(A)    63   125   250   500    1k    2k    4k    8k  Loudest source
    4 Mill Lane   59.0  67.0  65.0  60.0  56.0  53.0  50.0  45.1  38.2  Generator 1 (56.0)

    Address      Limit  Band   Level  Allowed  Verdict
    4 Mill Lane  Homes  dB(A)   59.0     57.0  over by 2.0

    Source       Cut  Needed for
    Generator 1  2.0  4 Mill Lane, dB(A)
    Generator 2  2.0  4 Mill Lane, dB(A)
    Fan          0.0  -

    """
  with_tool(() => { expect outcome_of(text) == CommandResult { stdout: printed } })
}

test "a bass limit falls on the club, and spares the chiller" with scenarios {
  text = """
    area 0 0 220 160
    limit Homes: 55 65 - - - - - - -
    source Club Vibe: 20 100 10 92 84 70 62 58 52 45 38
    source Chiller: 80 140 5 70 72 73 72 70 66 60 52
    source Generator: 120 100 7 84 82 77 73 70 67 62 55
    address 1 Market Sq: 65 30
    address 9 Market Sq: 195 130
    address 2 Dock Road: 215 60
    """
  printed = """
    Address      dB(A)    63   125   250   500    1k    2k    4k    8k  Loudest source
    1 Market Sq   56.9  73.9  66.7  56.9  52.5  49.6  46.2  40.9  33.7  Generator (53.9)
    9 Market Sq   55.9  68.4  63.0  56.5  52.7  49.8  46.6  41.4  34.3  Generator (54.8)
    2 Dock Road   53.9  67.1  61.4  54.4  50.5  47.6  44.4  39.2  32.1  Generator (52.6)

    Address      Limit  Band   Level  Allowed  Verdict
    1 Market Sq  Homes  dB(A)   56.9     55.0  over by 1.9
    1 Market Sq  Homes  63      73.9     65.0  over by 8.9
    9 Market Sq  Homes  dB(A)   55.9     55.0  over by 0.9
    9 Market Sq  Homes  63      68.4     65.0  over by 3.4
    2 Dock Road  Homes  dB(A)   53.9     55.0  within
    2 Dock Road  Homes  63      67.1     65.0  over by 2.1

    Source      Cut  Needed for
    Club Vibe  11.0  1 Market Sq, 63
    Chiller     0.0  -
    Generator   0.6  9 Market Sq, dB(A)

    """
  with_tool(() => { expect outcome_of(text) == CommandResult { stdout: printed } })
}

test "ground that's over needs no cut, if no address is on it" with scenarios {
  printed = """
    Address   dB(A)    63   125   250   500    1k    2k    4k   8k  Loudest source
    Far Farm   33.5  42.9  37.9  30.9  30.9  28.9  24.9  17.9  8.9  Bar (33.5)

    Address   Limit  Band   Level  Allowed  Verdict
    Far Farm  Homes  dB(A)   33.5     60.0  within

    Source  Cut  Needed for
    Bar     0.0  -

    """
  with_tool(() => {
    expect outcome_of("{samples.lone_bar}\nlimit Homes: 60") == CommandResult { stdout: printed }
  })
}

test "a mistake in a limit or a zone is reported at its line" with scenarios {
  start = """
    area 0 0 200 120
    source Generator: 50 50 7 84 82 77 73 70 67 62 55
    address 4 Mill Lane: 120 50
    """
  (lines, message) = each(
    ("zone Shop: 0 0 100 0 100 100\nlimit Shops: 60", "4: there is no limit with the zone's name"),
    (
      "limit Homes: 45\nlimit Shops: 60\nlimit School: 40\nzone Shops: 0 0 100 0 100 100",
      "6: this limit has no zone, and nor has an earlier one",
    ),
    (
      "limit Homes: 45 62 55",
      "4: a limit has a figure in dB(A), and may then have 8 more, each a number or -",
    ),
  )
  with_tool(() => {
    expect outcome_of("{start}\n{lines}\n") == refusal(1, "scene.txt:{message}")
    expect read_file_bytes("map") is none
  })
}
