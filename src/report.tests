import ./parser

// The first address's row, with single spaces.
fn first_row(text: Str) -> Text {
  address_table(parser.parse(text)).lines()[1].words().list().join(" ")
}

// Worked by hand: 100 m is 20 dB down, and the barrier takes off 1 to 8 dB more.
test "walls and berms shield alike, and what's outside the area still counts" {
  kind = each("wall", "berm")
  area = each("-10 -10 110 10", "500 500 600 600")
  row = first_row("""
    area {area}
    source Pump: 0 0  10  90 87 84 81 78 75 72 69
    {kind} Bank: 50 -5 50 5  1 2 3 4 5 6 7 8
    address Home: 100 0
    """)
  expect row == "Home 59.4 69.0 65.0 61.0 57.0 53.0 49.0 45.0 41.0 Pump (59.4)"
}

test "the loudest source is the one that sounds loudest at the address" {
  // The first has the most power but is a rumble, and the second is nearest but is behind a wall.
  row = first_row("""
    area 0 0 9 9
    source Rumble: 10 0  10  90 0 0 0 0 0 0 0
    source Hidden: -2 0  10  80 80 80 80 80 80 80 80
    source Whine:  0 10  10  0 0 0 0 70 0 0 0
    wall Fence: -1 -1 -1 1  40
    address Home: 0 0
    """)
  expect row.ends_with(" Whine (70.0)")
}

test "names are as they were written" {
  row = first_row("area 0 0 9 9\nsource Café: 0 0  1  0 0 0 0 0 0 0 0\naddress 東町 4: 1 0")
  expect row == "東町 4 7.0 0.0 0.0 0.0 0.0 0.0 0.0 0.0 0.0 Café (7.0)"
}

test "of two sources that are equally loud, the first is named, even if it's behind a wall" {
  row = first_row("""
    area 0 0 9 9
    source First:    0 0  10  87 87 87 87 87 87 87 87
    source Second: 100 0  10  84 84 84 84 84 84 84 84
    wall Fence: 20 -5 20 5  3
    address Home: 50 0
    """)
  expect row.ends_with(" First (77.0)")
}

type Loudness = Int where 0 <= it <= 120
type Loss = Int where 0 <= it <= 50
type Meters = Int where 2 <= it <= 500

// A source is measured right at the home, or from a tenth as far, and a wall takes off the rest.
test "however a tie comes about, the first is named, unless the second is 0.1 dB louder" (
  level: Loudness,
  loss: Loss,
  west: Meters,
  east: Meters,
) {
  (reference, falloff) = each((F64(east), 0), (F64(east) / 10, 20))
  shielded = "{east} 0  {reference}  {"{level + loss + falloff} ".repeat(8)}"
  in_the_open = "-{west} 0  {west}  {"{level} ".repeat(8)}"
  (first, second) = each((shielded, in_the_open), (in_the_open, shielded))
  rest = "area 0 0 9 9\nwall Fence: 1 -1 1 1  {loss}\naddress Home: 0 0"
  expect first_row("source A: {first}\nsource B: {second}\n{rest}").contains(" A (")

  louder = "-{west} 0  {west}  {"{level}.1 ".repeat(8)}"
  expect first_row("source A: {first}\nsource B: {louder}\n{rest}").contains(" B (")
}

test "a name from two cells of a spreadsheet has a space between them" {
  row = first_row(
    "area 0 0 9 9\nsource Bar\t2: 0 0  1  0 0 0 0 0 0 0 0\naddress\t12\tElm St:\t1\t0"
  )
  expect row == "12 Elm St 7.0 0.0 0.0 0.0 0.0 0.0 0.0 0.0 0.0 Bar 2 (7.0)"
}

// Each of these follows "Caf" in a name, and the table prints some of them alike.
table Ending      | text: Str {
  plain           | "e 2"
  tab             | "e\t2"
  direction_mark  | "\u{200e}e 2"
  accent          | "é 2"
  separate_accent | "e\u{301} 2"
  control         | "e\u{1}2"
  other_control   | "e\u{7f}2"
  override        | "e\u{202e}2"
  replacement     | "e\u{fffd}2"
  capital         | "E 2"
  other_accent    | "è 2"
  two_spaces      | "e  2"
  last_space      | "e 2 \u{200e}"
}

fn source_line(ending: Ending, x: Int) -> Text {
  "source Caf{ending.text}: {x} 0  1  0 0 0 0 0 0 0 0"
}

// What a reader sees of the source's name. It's the same however its accents are encoded.
fn shown(ending: Ending) -> Text {
  unicode.nfd(address_table(parser.parse("area 0 0 9 9\n{source_line(ending, 0)}\naddress A: 1 0")))
}

test "a scene is refused at the first source that the table would print as an earlier one" (
  endings: [Ending; 4],
) {
  lines = List.filled_by(4, i => source_line(endings[i], 100 * i))
  text = "area 0 0 9 9\n{lines.join("\n")}\naddress Cafe 2: 1 0\nwall Cafe 2: 1 1 2 2  5"
  tables = endings.map(shown)
  if [1, 2, 3].first_where(i => tables[..i].has(tables[i])) is some(repeat) {
    expect parser.parse(text) fails parser.Mistake { line_number: repeat + 2, .. }
  } else {
    expect parser.parse(text).sources.size == 4
  }
}

test "each octave is judged by its own figure, even where dB(A) is within" {
  octave = each(0..8)
  figures = List.filled_by(8, i => if i == octave { "{60 + i}.9" } else { "{61 + i}" }).join(" ")
  site = parser.parse("""
    area 0 0 9 9
    source Pump: 0 0  1  61 62 63 64 65 66 67 68
    address Home: 1 0
    limit Night: 200 {figures}
    """)
  name = ["63", "125", "250", "500", "1k", "2k", "4k", "8k"][octave]
  expect verdict_table(site).lines()[1..].map(line => line.words().list().join(" ")) == [
    "Home Night dB(A) 73.3 200.0 within",
    "Home Night {name} {61 + octave}.0 {60 + octave}.9 over by 0.1",
  ]
}

test "an exemption finds its source just when the table would print their names alike" {
  (entered, named) = (each(Ending.all), each(Ending.all))
  text = "area 0 0 9 9\n{source_line(entered, 0)}\nexempt Caf{named.text}"
  if shown(entered) == shown(named) {
    expect parser.parse(text).sources[0].is_exempt
  } else {
    expect parser.parse(text) fails parser.Mistake { line_number: 3, problem: :unknown_source }
  }
}
