const sample = """
  # Measured on the night of the complaint.
  title Canal Street, 23:00
  area -10 0 200.5 100

  source Bar: patio: 20 30.5  2.5  81 82 83 84 85 86 87 88.5
  wall Fence: 0 1 2 3  12
  berm North berm: 4 5 6 7  1 2 3 4 5 6 7 8
  address 12 Elm St #3: 50 -0.1
  """

fn point(x: Coordinate, y: Coordinate) -> Point { Point { x, y } }

test "every kind of line is read, with meters as decimeters" {
  fence = Barrier(Segment { start: point(0, 10), end: point(20, 30) }, [12; octave_count])
  berm = Barrier(Segment { start: point(40, 50), end: point(60, 70) }, [1, 2, 3, 4, 5, 6, 7, 8])
  patio = Source(point(200, 305), 25, [81, 82, 83, 84, 85, 86, 87, 88.5])
  expect parse(sample) == Scene {
    title: "Canal Street, 23:00",
    area: Area { southwest: point(-100, 0), northeast: point(2005, 1000) },
    sources: [NamedSource { name: "Bar: patio", source: patio }],
    barriers: [
      NamedBarrier { name: "Fence", kind: :wall, barrier: fence },
      NamedBarrier { name: "North berm", kind: :berm, barrier: berm },
    ],
    addresses: [Address { name: "12 Elm St #3", position: point(500, -1) }],
  }
}

test "a file from a Windows editor or a spreadsheet reads the same" {
  expect parse("\u{feff}" + sample.replace("\n", "\r\n")) == parse(sample)
  expect parse(sample.replace("wall Fence: 0 1", "wall\tFence:\t0\t1")) == parse(sample)
}

test "each mistake is reported with its line" {
  cases: List<(Str, Problem)> = [
    ("tree Oak: 1 2", :unknown_keyword),
    ("address 1 2", :no_name),
    ("address : 1 2", :no_name),
    ("address Flat 2: 10 5th Avenue: 1 2", :numbers_twice),
    ("address Unit #3: 12 Elm St: 1 2", :numbers_twice),
    ("source Stop: 1 2: 1 2  3  1 2 3 4 5 6 7 8", :numbers_twice),
    ("address A: 1 two", :bad_number),
    ("address A: 1 2.25", :bad_number),
    ("address A: 1 NaN", :bad_number),
    ("address A: 1 2 3", :address_numbers),
    ("address A: 1 100000000.1", :far_position),
    ("address A: -100000000.1 1", :far_position),
    ("area 0 0 1", :area_numbers),
    ("area 0 5 1 5", :empty_area),
    ("area 2 0 1 5", :empty_area),
    ("source A: 0 0 1 80", :source_numbers),
    ("source A: 0 0 0 1 2 3 4 5 6 7 8", :bad_distance),
    ("source A: 0 0 1 1 2 3 4 5 6 7 200.1", :bad_level),
    ("source A: 0 0 1 -100.1 2 3 4 5 6 7 8", :bad_level),
    ("wall A: 0 0 1 1", :barrier_numbers),
    ("berm A: 0 0 1 1 5 5", :barrier_numbers),
    ("wall A: 0 0 1 1 -0.1", :bad_loss),
    ("wall A: 0 0 1 1 200.1", :bad_loss),
    ("wall A: 1 1 1 1 5", :pointlike_barrier),
    ("limit A:", :limit_numbers),
    ("limit A: 45 62 55", :limit_numbers),
    ("limit A: 45 - - - - - - - - -", :limit_numbers),
    ("limit A: -", :bad_number),
    ("limit A: - 62 - - - - - - -", :bad_number),
    ("limit A: 45.25", :bad_number),
    ("limit A: -0.1", :bad_figure),
    ("limit A: 45 - - - - - - - 200.1", :bad_figure),
    ("zone A: 0 0 1 1", :zone_numbers),
    ("zone A: 0 0 1 1 2 0 3", :zone_numbers),
    ("zone A: 0 0 1 1 2 100000000.1", :far_position),
    ("zone A: 0 0 1 1 2 0", :unknown_limit),
    ("exempt", :no_exempt_name),
    ("exempt \t\u{a0}", :no_exempt_name),
    ("exempt A", :unknown_source),
  ]
  for (line, expected) in cases {
    expect parse("# first\n{line}") fails Mistake { line_number: 2, problem: expected }
  }
}

test "a scene has one area, at least one source and at most one title" {
  expect parse("") fails Mistake { line_number: none, problem: :no_area }
  expect parse("area 0 0 1 1") fails Mistake { line_number: none, problem: :no_source }
  expect parse("{sample}\narea 0 0 1 1") fails Mistake { line_number: 9, problem: :second_area }
  expect parse("{sample}\ntitle Again") fails Mistake { line_number: 9, problem: :second_title }
}

test "a damaged file is read or refused, and never panics" (position: u16, inserted: Text) {
  at = Int(position) % sample.size
  _ = parse("{sample[..at]}{inserted}{sample[at + 1..]}") catch _ { return }
}

test "a source isn't lost in the comment above it, when their line break came from elsewhere" {
  line_break = each("\r", "\u{2028}")
  site = parse("{sample}\n# The generator{line_break}source Generator: 0 0  1  1 2 3 4 5 6 7 8")
  expect site.sources.map(named => named.name) == ["Bar: patio", "Generator"]
}

// These are the breaks that Unicode's line breaking algorithm calls mandatory.
table Ending          | text: Str {
  line_feed           | "\n"
  windows             | "\r\n"
  carriage_return     | "\r"
  vertical_tab        | "\u{b}"
  form_feed           | "\u{c}"
  next_line           | "\u{85}"
  line_separator      | "\u{2028}"
  paragraph_separator | "\u{2029}"
}

test "whatever ends each line, a scene reads the same" (endings: [Ending; 8]) {
  // The space keeps a CR and the blank line's LF from making one break.
  text = List.filled_by(8, i => " {sample.lines()[i]}{endings[i].text}").join("")
  expect parse(text) == parse(sample)
  expect parse("{text}tree") fails Mistake { line_number: 9, problem: :unknown_keyword }
}

test "a limit has its figures and its zones, which may come before it" {
  site = parse("""
    zone Cafe\u{301}\tRow: 0 0  1 0  1 1.5
    limit Homes: 0  200 55.5 - - - - - 0
    {sample}
    limit Café Row: 60
    zone Café Row: 5 5  6 5  6 6  5 6
    """)
  zones = [
    Polygon { corners: [point(0, 0), point(10, 0), point(10, 15)] },
    Polygon { corners: [point(50, 50), point(60, 50), point(60, 60), point(50, 60)] },
  ]
  expect site.ordinance.limits == [
    Limit { name: "Homes", total: 0, octaves: [200, 55.5, none, none, none, none, none, 0] },
    Limit { name: "Café Row", total: 60, octaves: [none; octave_count], zones },
  ]
  expect Scene { ..site, ordinance: Ordinance {} } == parse(sample)
}

test "limits and zones that don't fit together are a mistake at the line" {
  corners = "0 0 100 0 100 100"
  cases: List<(Text, Int, Problem)> = [
    ("zone Shop: {corners}\nlimit Shops: 60", 9, :unknown_limit),
    ("limit Homes: 45\nlimit Shops: 60\nzone shops: {corners}", 11, :unknown_limit),
    ("limit Café: 45\nzone Café: {corners}\nlimit  Cafe\u{301} : 50", 11, :limit_name_used),
    ("limit A: 45\nlimit B: 60\nlimit C: 40\nlimit D: 9\nzone B: {corners}", 11, :second_unzoned),
  ]
  for (lines, line, problem) in cases {
    expect parse("{sample}\n{lines}") fails Mistake { line_number: line, problem }
  }
}

test "an exemption marks just its source, from before it or after, and however often" {
  fan = "source Café fan: 0 0  1  1 2 3 4 5 6 7 8"
  line = each("exempt Café fan", "exempt\t Cafe\u{301}\tfan \u{a0}")
  (before, after) = each((line, ""), ("", line), (line, "{line}\n{line}"))
  var expected = parse("{sample}\n{fan}")
  expect expected.sources.all(named => not named.is_exempt)

  expected.sources[1].is_exempt = true
  expect parse("{before}\n{sample}\n{fan}\n{after}") == expected
}

test "all the rest of an exemption's line is the name" {
  name = each("Unit #3: Elm St", "22:00 - 02:00", "Stop: A 1 2", "exempt", "# 4")
  site = parse("{sample}\nsource {name}: 1 2  3  1 2 3 4 5 6 7 8\nexempt {name}")
  expect site.sources.map(named => named.is_exempt) == [false, true]
}

test "the first exemption that doesn't name a source exactly is the mistake" {
  name = each("Bar", "bar: patio", "Bar:  patio", "Bar: patio:", "Bar: patio # why", "Fence")
  expect parse(
    "{sample}\nexempt Bar: patio\nexempt {name}\nexempt Other\nexempt {name}"
  ) fails Mistake { line_number: 10, problem: :unknown_source }
}
