// What the command prints when some sources can't be ordered down.
import server/scenarios { CommandResult, read_file_bytes, run_command, write_file }
import ../main { outcome_of, refusal, with_tool }
import ../samples

const ward = """
  area 0 0 200 100
  source Hospital generator: 60 50 5 80 78 75 72 70 66 60 52
  source Bar: 150 50 5 80 78 75 72 70 66 60 52
  address 8 Ward Street: 100 50
  """

const lodge = """
  area 0 0 200 100
  source Pump: 20 50 5 80 78 75 72 70 66 60 52
  """

test "the bar is cut, though the exempt generator is louder" with scenarios {
  text = "{ward}\nlimit Night: 58\nexempt Hospital generator\n"
  printed = """
    Address        dB(A)    63   125   250   500    1k    2k    4k    8k  Loudest source
    8 Ward Street   58.9  64.1  62.1  59.1  56.1  54.1  50.1  44.1  36.1  Hospital generator (56.8)

    Address        Limit  Band   Level  Allowed  Verdict
    8 Ward Street  Night  dB(A)   58.9     58.0  over by 0.9

    Source              Cut  Needed for
    Hospital generator    -  exempt
    Bar                 2.7  8 Ward Street, dB(A)

    """
  with_tool(() => { expect outcome_of(text) == CommandResult { stdout: printed } })
}

test "with the loading dock exempt, the rest of Canal Street comes down further" with scenarios {
  text = """
    {samples.canal_street}
    limit Homes 22:00-07:00: 50  62 - - - - - - -
    limit Shops: 60
    zone Shops: 80 20  220 20  220 70  80 70
    exempt Loading dock
    """
  printed = """
    Address          dB(A)    63   125   250   500    1k    2k    4k    8k  Loudest source
    4 Mill Lane       50.8  62.1  57.8  51.0  48.1  45.2  41.1  34.5  26.0  The Anchor bar (48.1)
    17 Mill Lane      58.8  66.8  64.8  59.8  55.8  52.8  49.8  44.8  37.8  Generator (58.8)
    12 Canal Street   49.7  60.7  55.8  48.9  47.0  44.4  40.5  34.8  26.7  Loading dock (44.5)
    30 Canal Street   54.3  63.7  58.9  52.1  51.7  49.6  45.5  38.6  29.7  The Anchor bar (53.7)
    Alder School      47.8  57.4  53.2  47.1  44.6  42.4  39.4  34.0  26.1  Loading dock (45.0)
    Riverside Flats   51.9  58.7  54.4  49.2  49.2  47.4  43.9  38.1  29.9  The Anchor bar (47.6)

    Address          Limit              Band   Level  Allowed  Verdict
    4 Mill Lane      Homes 22:00-07:00  dB(A)   50.8     50.0  over by 0.8
    4 Mill Lane      Homes 22:00-07:00  63      62.1     62.0  over by 0.1
    17 Mill Lane     Homes 22:00-07:00  dB(A)   58.8     50.0  over by 8.8
    17 Mill Lane     Homes 22:00-07:00  63      66.8     62.0  over by 4.8
    12 Canal Street  Homes 22:00-07:00  dB(A)   49.7     50.0  within
    30 Canal Street  Shops              dB(A)   54.3     60.0  within
    Alder School     Homes 22:00-07:00  dB(A)   47.8     50.0  within
    Riverside Flats  Homes 22:00-07:00  dB(A)   51.9     50.0  over by 1.9

    Source          Cut  Needed for
    Generator       9.1  17 Mill Lane, dB(A)
    The Anchor bar  3.9  Riverside Flats, dB(A)
    Café Luna       2.6  Riverside Flats, dB(A)
    Loading dock      -  exempt

    """
  with_tool(() => { expect outcome_of(text) == CommandResult { stdout: printed } })
}

test "a source's row says that it's exempt even when nobody is over" with scenarios {
  text = """
    area 0 0 200 100
    source Pump: 20 50 5 80 78 75 72 70 66 60 52
    source pump: 190 50 5 80 78 75 72 70 66 60 52
    address Lodge: 100 50
    limit Day: 55
    exempt pump
    exempt pump
    """
  printed = """
    Address  dB(A)    63   125   250   500    1k    2k    4k    8k  Loudest source
    Lodge     53.3  58.4  56.4  53.4  50.4  48.4  44.4  38.4  30.4  Pump (50.7)

    Address  Limit  Band   Level  Allowed  Verdict
    Lodge    Day    dB(A)   53.3     55.0  within

    Source  Cut  Needed for
    Pump    0.0  -
    pump      -  exempt

    """
  with_tool(() => { expect outcome_of(text) == CommandResult { stdout: printed } })
}

// Worked by hand: 40 m is 18.1 dB down, so the generator alone is 56.8 dB(A), and 61.9 at 63 Hz.
test "if the exempt sources alone are over, it says where, and gives no cuts" with scenarios {
  text = "{ward}\nlimit Night: 55  61 61 - - - - - -\nexempt Hospital generator\n"
  printed = """
    Address        dB(A)    63   125   250   500    1k    2k    4k    8k  Loudest source
    8 Ward Street   58.9  64.1  62.1  59.1  56.1  54.1  50.1  44.1  36.1  Hospital generator (56.8)

    Address        Limit  Band   Level  Allowed  Verdict
    8 Ward Street  Night  dB(A)   58.9     55.0  over by 3.9
    8 Ward Street  Night  63      64.1     61.0  over by 3.1
    8 Ward Street  Night  125     62.1     61.0  over by 1.1

    No cuts are given, since the exempt sources alone put an address over.

    Address        Band   Exempt sources alone
    8 Ward Street  dB(A)  over by 1.8
    8 Ward Street  63     over by 0.9

    """
  with_tool(() => { expect outcome_of(text) == CommandResult { stdout: printed } })
}

test "exempt sources that are over only together hold up every cut" with scenarios {
  text = """
    area 0 0 200 100
    source Tram: 60 50 5 80 78 75 72 70 66 60 52
    source Hospital generator: 140 50 5 80 78 75 72 70 66 60 52
    source Bar: 100 90 3 88 83 76 76 74 70 63 54
    exempt Tram
    exempt Hospital generator
    address Far Farm: 100 400
    address 8 Ward Street: 100 50
    limit Night: 58  65 62 - - - - - -
    """
  printed = """
    Address        dB(A)    63   125   250   500    1k    2k    4k    8k  Loudest source
    Far Farm        42.8  50.0  46.4  42.2  40.0  38.0  34.0  27.7  19.4  Bar (38.3)
    8 Ward Street   61.3  68.2  64.9  60.8  58.6  56.6  52.6  46.3  38.0  Tram (56.8)

    Address        Limit  Band   Level  Allowed  Verdict
    Far Farm       Night  dB(A)   42.8     58.0  within
    8 Ward Street  Night  dB(A)   61.3     58.0  over by 3.3
    8 Ward Street  Night  63      68.2     65.0  over by 3.2
    8 Ward Street  Night  125     64.9     62.0  over by 2.9

    No cuts are given, since the exempt sources alone put an address over.

    Address        Band   Exempt sources alone
    8 Ward Street  dB(A)  over by 1.8
    8 Ward Street  125    over by 0.9

    """
  with_tool(() => { expect outcome_of(text) == CommandResult { stdout: printed } })
}

test "if an exempt source is just at the figure, the others are cut as far as it takes"
    with scenarios {
  text = """
    area 0 0 200 100
    source Hospital generator: 60 50 5 80 78 75 72 70 66 60 52
    source Bar: 150 50 5 80 78 75 72 70 66 60 52
    source Fan: 100 90 2 70 68 66 64 62 58 52 44
    exempt Hospital generator
    address 8 Ward Street: 100 50
    limit Night: 56.8
    """
  printed = """
    Address        dB(A)    63   125   250   500    1k    2k    4k    8k  Loudest source
    8 Ward Street   59.0  64.1  62.1  59.1  56.2  54.2  50.2  44.2  36.2  Hospital generator (56.8)

    Address        Limit  Band   Level  Allowed  Verdict
    8 Ward Street  Night  dB(A)   59.0     56.8  over by 2.2

    Source               Cut  Needed for
    Hospital generator     -  exempt
    Bar                 18.0  8 Ward Street, dB(A)
    Fan                  3.8  8 Ward Street, dB(A)

    """
  with_tool(() => { expect outcome_of(text) == CommandResult { stdout: printed } })
}

test "with no limit, an exemption adds nothing to the table" with scenarios {
  printed = """
    Address  dB(A)    63   125   250   500    1k    2k    4k    8k  Loudest source
    Lodge     50.7  55.9  53.9  50.9  47.9  45.9  41.9  35.9  27.9  Pump (50.7)

    """
  with_tool(() => {
    expect outcome_of("{lodge}\naddress Lodge: 100 50\nexempt Pump\n")
      == CommandResult { stdout: printed }
  })
}

test "an exemption changes no level, no verdict and no pixel" with scenarios {
  limit = each("", "limit Night: 60", "limit Night: 58", "limit Night: 55")
  exemptions = each("exempt Hospital generator", "exempt Bar\nexempt Hospital generator")
  with_tool(() => {
    write_file("plain", "{ward}\n{limit}")
    write_file("exempted", "{ward}\n{limit}\n{exemptions}")
    tables = ["plain", "exempted"].map(name => {
      run_command("{name} {name}.ppm --size 300").stdout.split_text("\n\n").map(part => "{part}")
    })

    expect tables[1].first_items(2) == tables[0].first_items(2)
    expect read_file_bytes("plain.ppm") is not none
    expect read_file_bytes("exempted.ppm") == read_file_bytes("plain.ppm")
  })
}

test "exemptions may come first, be repeated and have colons" with scenarios {
  text = """
    exempt Tram stop: east
    exempt Café chiller
    area 0 0 300 200
    source Tram stop: east: 40 100 10 72 68 64 62 60 56 50 42
    source Club: 150 150 10 92 84 70 62 58 52 45 38
    source Café chiller: 230 60 3 80 76 72 68 66 62 56 48
    source Bakery fan: 180 60 2 78 76 74 72 70 66 60 52
    address 2 Elm Row: 110 100
    address 9 Elm Row: 190 100
    limit Night: 49  62 56 - - - - - -
    exempt   Tram stop: east\u{20}\u{20}
    """
  printed = """
    Address    dB(A)    63   125   250   500    1k    2k    4k    8k  Loudest source
    2 Elm Row   56.0  75.9  68.0  55.0  49.3  46.5  41.9  35.6  27.9  Club (55.0)
    9 Elm Row   56.4  75.9  68.0  55.5  50.0  47.4  42.9  36.7  28.9  Club (55.0)

    Address    Limit  Band   Level  Allowed  Verdict
    2 Elm Row  Night  dB(A)   56.0     49.0  over by 7.0
    2 Elm Row  Night  63      75.9     62.0  over by 13.9
    2 Elm Row  Night  125     68.0     56.0  over by 12.0
    9 Elm Row  Night  dB(A)   56.4     49.0  over by 7.4
    9 Elm Row  Night  63      75.9     62.0  over by 13.9
    9 Elm Row  Night  125     68.0     56.0  over by 12.0

    Source            Cut  Needed for
    Tram stop: east     -  exempt
    Club             17.1  2 Elm Row, 63
    Café chiller        -  exempt
    Bakery fan        4.5  9 Elm Row, dB(A)

    """
  with_tool(() => { expect outcome_of(text) == CommandResult { stdout: printed } })
}

test "an exemption with no name, or with one that no source has, is a mistake" with scenarios {
  (lines, message) = each(
    ("address Lodge: 100 50\nexempt Lodge\nlimit Day: 55", "4: there is no source with that name"),
    ("exempt\naddress Lodge: 100 50", "3: expected the name of the source that's exempt"),
  )
  with_tool(() => {
    expect outcome_of("{lodge}\n{lines}\n") == refusal(1, "scene.txt:{message}")
    expect read_file_bytes("map") is none
  })
}
