const address = Expected.numbers(2)

test doubt_about {
  "Block A: Flat 2: 50 10", address         => none
  "Home: 52, 84  # was: 12 10", address     => Doubt.number_in_name
  "Home: −52 84  # was: 12 10", address     => Doubt.number_in_name
  "Night: 22:00-07:00: 50 10", address      => none
  "Flat: 2:30 40", address                  => Doubt.number_in_name
  "At 9:15 5th Ave: 50 10", address         => none
  "Flat 2:30 40  # was: 5 8", address       => Doubt.entry_after_time
  "Flat 2:30 -40# was: 5 8", address        => Doubt.entry_after_time
  "Homes 22:00 23:00: 45", Expected.figures => none
  "Homes: 45  # was: 50", Expected.figures  => Doubt.number_in_name
  "Homes 22:00-07:00", Expected.figures     => Doubt.minutes_as_figure
  "Night: 7:30", Expected.figures           => Doubt.minutes_as_figure
  "Zone 2 :45", Expected.figures            => none
}

test "the two slips that README.md warns of raise no doubt" {
  expect doubt_about("Flat 2:52, 84  # was: 12 10", address) is none
  expect doubt_about("Night 22:00:00-07:00:00", :figures) is none
}

test "a colon is a time's only between hours or minutes and two digits that are under 60" {
  cases: List<(Str, List<Role>)> = [
    ("7:00-24:59", [:minutes, :minutes]),
    ("22:45:30", [:minutes, :seconds]),
    ("22:45 :30", [:minutes, :punctuation]),
    ("25:00 7:60 7:5 7:005", [:punctuation, :punctuation, :punctuation, :punctuation]),
    ("R1:45 2:45.5", [:punctuation, :punctuation]),
  ]
  for (text, roles) in cases { expect colons_in(text).map(colon => colon.role) == roles }
}

// The rest of these tests go through the whole parser.

test "a name may have colons and numbers of its own" {
  name = each(
    "Flat 2: No. 10",
    "Bar, 23:00, 5 Jan",
    "Unit #3: Elm St",
    "22:00 - 02:00",
    "At 9:15 5th Ave",
  )
  site = parse("{sample}\naddress {name}: 1 2\nsource {name}: 1 2  3  1 2 3 4 5 6 7 8")
  expect site.addresses[1] == Address { name, position: point(10, 20) }
  expect site.sources[1].name == name
}

test "a limit's name may hold times, and may be a source's too" {
  name = each(
    "Homes 22:00-07:00",
    "Night: 22:00 – 7:00",
    "22:00",
    "Homes (9:30pm to 24:00)",
    "Homes 22:00:00-06:59:59",
    "Zone 2: rear",
    "Bar: patio",
  )
  gap = each("", " ")
  site = parse("{sample}\nlimit {name}:{gap}45\nzone {name}:{gap}10 0 9 0 9 9")
  expect site.ordinance.limits.map(limit => (limit.name, limit.total, limit.zones.size))
    == [(name, 45, 1)]
}

test "a figure that can't be minutes needs no space before it" {
  line = each("limit Zone 2:60", "limit Zone 2:45.5", "limit Zone 25:45", "limit R1:45")
  expect parse("{sample}\n{line}").ordinance.limits.size == 1
}

test "a time's minutes are never taken for a figure" {
  name = each("Homes 22:00-07:00", "Night: 22:00-07:00", "From 7:30")
  rest = each("", " 45", "  62 55 - - - - - -")
  expect parse("{sample}\nlimit {name}{rest}") fails Mistake { line_number: 9, problem: :no_name }
}

test "a whole entry after a colon is a mistake, even if it begins like a time's minutes" {
  line = each("wall Fence 2:30 0 30 20 10  # was: 5 0 5 20 10", "address Flat 2:30 40  # was: 5 8")
  expect parse("{sample}\n{line}") fails Mistake { line_number: 9, problem: :numbers_twice }
}

test "a note after a line's numbers never takes their place" {
  line = each(
    "wall Fence: 20 -9 20 9  5  # last year: 20 -9 20 9  25",
    "address Home: 52 84  # was: 5 8",
    "source Pump: 0 0 1  1 2 3 4 5 6 7 8  source Fan: 9 9 1  1 2 3 4 5 6 7 8",
  )
  expect parse("{sample}\n{line}") fails Mistake { line_number: 9, problem: :numbers_twice }
}

const entries = [
  "source Pump: 1 2  3  80 80 80 80 80 80 80 80",
  "source Bar: garden: -1.5 +2  3  1 2 3 4 5 6 7 -8.5",
  "wall Fence: 0 0 5 5  10",
  "berm Bank 2:0 0 5 5  1 2 3 4 5 6 7 8",
  "address Home: 52 84",
  "address Flat 2: rear: -.5 .5",
  "limit Homes 22:00-07:00: 45",
  "limit R1:45 62 55 - - - - - -",
  "zone Shops: 0 0 9 0 9 9",
]

// The second entry stands for a note that looks like one, or a line that was joined to the first.
test "nothing that follows an entry on its line changes what was entered" (note: Text) {
  gap = each("", " ", "\t", "#", "  # ", ", ", "; ", " (", "-- ")
  aside = note.char_list().filter(c => not c.is_space()).map(c => "{c}").join("")
  start = "{sample}\nlimit Shops: 60\nzone Shops: 1 1 2 2 3 1"
  for entry in entries {
    alone = parse("{start}\n{entry}")
    for second in entries {
      for tail in ["{gap}{second}", "{gap}was {aside} {second}"] {
        read: Scene? = parse("{start}\n{entry}{tail}") catch _ { none }
        expect read is none or read == alone
      }
    }
  }
}

// What may go wrong with one of an entry's numbers. `before` and `after` are typed around it.
table Slip      | before: Str | after: Str {
  more_decimals | ""          | ".25"
  comma         | ""          | ","
  unit          | ""          | "m"
  ordinal       | ""          | "th"
  bare_fraction | "-."        | "5"
  two_signs     | "+-"        | ""
  loose_sign    | "- "        | ""
  printed_minus | "\u{2212}"  | ""
}

test "however an entry's numbers are mistyped or cut short, a note's never take their place" (
  slips: [Slip?; 11],
  kept: u8,
) {
  (start, count) =
    each(("source Pump", 11), ("wall Fence", 5), ("address Home", 2), ("limit A", 1), ("zone A", 6))
  gap = each("", " ", " \t\u{a0}")
  good = List.filled_by(count, i => "{i + 1}")
  typed = List.filled_by(Int(kept) % count + 1, i => {
    if slips[i] is some(slip) { "{slip.before}{good[i]}{slip.after}" } else { good[i] }
  })

  expect parse("{sample}\n{start}:{gap}{typed.join(" ")}  # was: {good.join(" ")}") fails Mistake {
    line_number: 9,
    problem: :numbers_twice,
  }
}

table Joint  | text: Str {
  space      | " "
  colon      | ":"
  with_space | ":  "
  with_sign  | ": +"
  with_point | ":-."
}

table Piece | text: Str    | is_number: Bool {
  word      | "Flat 2"     | false
  hashed    | "#2"         | false
  time      | "23:30"      | false
  hours     | "22:00-7:00" | false
  seconds   | "22:00:30"   | false
  number    | "12"         | true
  ordinal   | "2nd"        | true
  not_time  | "25:61"      | true
}

type Pieces = List<(Joint, Piece)> where it.size <= 3

test "any entry's name is refused just if a number that isn't a time follows a colon in it" (
  pieces: Pieces,
) {
  name = "Unit" + pieces.map(((joint, piece)) => " B{joint.text}{piece.text}").join("")
  is_mistake = pieces.any(((joint, piece)) => {
    piece is :not_time or (piece.is_number and joint is not :space)
  })

  lines = each(
    "source {name}: 1 2  3  1 2 3 4 5 6 7 8",
    "berm {name}: 1 2 3 4  5",
    "address {name}: 1 2",
    "limit {name}: 45",
    "zone {name}: 0 0 9 0 9 9\nlimit {name}: 45",
  )
  mistake: Mistake? = {
    _ = parse("{sample}\n{lines}")
    none
  } catch found {
    found
  }

  expect mistake
    == if is_mistake { Mistake { line_number: 9, problem: :numbers_twice } } else { none }
}
