import ./parser

// Few places and few levels, so that sources often tie, and so do rows.
type Place = Int where 0 <= it <= 3
type Loudness = Int where 0 <= it <= 4
type Tenths = Int where 0 <= it <= 2
data SourceEntry { x: Place, y: Place, bass: Loudness, treble: Loudness, tenths: Tenths }
type SourceEntries = List<SourceEntry> where 1 <= it.size <= 4
type Homes = List<(Place, Place)> where it.size <= 4
data LimitEntry { total: Loudness, rumble: Loudness?, hiss: Loudness? }
data Street { sources: SourceEntries, homes: Homes, general: LimitEntry?, zoned: LimitEntry }

fn LimitEntry.figures(self) -> Text {
  (rumble, hiss) = (@rumble.map(n => "{50 + 3 * n}"), @hiss.map(n => "{36 + 3 * n}"))
  "{46 + 3 * @total} {rumble else "-"} - - - - - {hiss else "-"} -"
}

// The scene as the officer would enter it, once each source had been lowered by its cut.
fn Street.lowered_by(self, cuts: [Decibels]) -> Scene {
  var text = "area 0 0 9 9\nwall Fence: 15 -5 15 15  1 2 3 4 5 6 7 8\n"
  for i, source in @sources {
    bass = Decibels.units(600 + 40 * source.bass + source.tenths) - cuts[i]
    treble = Decibels.units(500 + 30 * source.treble) - cuts[i]
    levels = "{bass} ".repeat(3) + "{treble} ".repeat(5)
    text.add("source S{i}: {10 * source.x} {10 * source.y}  5  {levels}\n")
  }

  for (x, y) in @homes { text.add("address Home: {10 * x + 5} {10 * y + 5}\n") }
  if @general is some(limit) { text.add("limit General: {limit.figures()}\n") }
  parser.parse("{text}limit Zoned: {@zoned.figures()}\nzone Zoned: 0 0 40 0 0 40")
}

fn Street.no_cuts(self) -> List<Decibels> { List.filled(@sources.size, Decibels(0)) }

// The level in dB(A), and then in each octave.
fn levels_of(heard: Spectrum) -> List<Decibels> {
  [to_tenths(heard.level())] + heard.octaves.map(power => to_tenths(decibels(power)))
}

fn Street.rows_over(self, cuts: [Decibels]) -> List<Breach> {
  site = @lowered_by(cuts)
  var rows = List<Breach>()
  for address, home in site.addresses {
    for band, level in levels_of(site.soundscape().heard_at(home.position)) {
      allowance = site.ordinance.allowed_at(home.position).bands[band] else continue
      rows.push(Breach { address, band, excess: level - allowance.figure })
    }
  }

  rows.filter(row => row.excess > 0)
}

fn Street.most_exceeded(self, cuts: [Decibels]) -> Breach? {
  @rows_over(cuts).sorted_by(row => -row.excess).first()
}

fn changed(cuts: [Decibels], source: Int, change: Decibels) -> List<Decibels> {
  List.filled_by(cuts.size, i => if i == source { cuts[i] + change } else { cuts[i] })
}

// The procedure a step at a time, in README.md's words. It enters the lowered scene anew each time.
fn Street.orders_by_hand(self, exempt: [Int] = []) -> List<Order> {
  var cuts = @no_cuts()
  while @most_exceeded(cuts) is some(row) {
    site = @lowered_by(cuts)
    alone = site.soundscape().each_heard_at(site.addresses[row.address].position)
    levels = alone.map(heard => levels_of(heard)[row.band])
    candidates = List.filled_by(cuts.size, i => i).filter(i => not exempt.has(i))
    loudest = candidates.first_where(i => candidates.all(other => levels[other] <= levels[i]))
      else panic("a source")
    cuts[loudest] += 0.1
  }

  loop {
    before = copy cuts
    for i in 0..cuts.size {
      if cuts[i] > 0 and @most_exceeded(changed(cuts, i, -0.1)) is none { cuts[i] -= 0.1 }
    }

    if cuts == before { break }
  }

  List.filled_by(cuts.size, i => {
    Order { cut: cuts[i], needed_for: @most_exceeded(changed(cuts, i, -cuts[i])) }
  })
}

test "the orders are just what the procedure gives by hand" (street: Street) {
  expect orders(street.lowered_by(street.no_cuts())) == street.orders_by_hand()
}

test "entered with its cuts, a scene has nobody over, and with 0.1 dB less of one, somebody" (
  street: Street,
) {
  cuts = orders(street.lowered_by(street.no_cuts())).map(order => order.cut)
  expect street.most_exceeded(cuts) is none
  for i, cut in cuts {
    expect cut == 0 or (cut > 0 and street.most_exceeded(changed(cuts, i, -0.1)) is not none)
  }
}

// The exempt sources are entered by themselves to see whether any cuts could be enough.
test "with exemptions, the orders are still the procedure's, unless none could be enough" (
  street: Street,
  picks: (Place, Place),
) {
  exempt = [picks.0 % street.sources.size, picks.1 % street.sources.size]
  var site = street.lowered_by(street.no_cuts()), kept = List<SourceEntry>()
  for i, source in street.sources {
    site.sources[i].is_exempt = exempt.has(i)
    if exempt.has(i) { kept.push(source) }
  }

  alone = Street { ..street, sources: kept }
  rows = alone.rows_over(alone.no_cuts())
  if rows.is_empty() {
    expect orders(site) == street.orders_by_hand(exempt)
  } else {
    expect orders(site) fails OutOfReach { breaches: rows }
  }
}

fn cuts_for(lines: Str) -> List<Decibels> {
  orders(parser.parse("area 0 0 9 9\n{lines}")).map(order => order.cut)
}

// They're at 60.07 and 60.1 dB, or 63.09 together, and one step of either makes that 63.04.
test "of two sources that round alike, the first is cut, though the second is a little louder" {
  expect cuts_for("""
    source First:  -100 0  99.6  60.1 0 0 0 0 0 0 0
    source Second:  100 0  100  60.1 0 0 0 0 0 0 0
    address Home: 0 0
    limit Night: 200  63 - - - - - - -
    """)
    == [0.1, 0]
}

test "the loudest source that a scene can have comes down to the lowest limit" {
  expect cuts_for("""
    source Siren: 0 0  100000000  200 200 200 200 200 200 200 200
    source Whisper: 100000000 0  0.1  -100 -100 -100 -100 -100 -100 -100 -100
    address Home: 0 0
    limit Silence: 0  0 0 0 0 0 0 0 0
    """)
    == [367, 0]
}

test "with no address, or none that has a limit, nothing is cut" {
  address = each("", "address Home: 0 1")
  pump = "source Pump: 0 0  1  80 80 80 80 80 80 80 80"
  expect cuts_for("{pump}\nlimit Shops: 0\nzone Shops: 5 5 6 5 6 6\n{address}") == [0]
}

test "exempt sources that are each within a figure may be over it together" {
  bar = each("", "source Bar: 0 0  1  80 0 0 0 0 0 0 0")
  expect cuts_for("""
    source Tram:      0 0  1  60 0 0 0 0 0 0 0
    source Generator: 0 0  1  60 0 0 0 0 0 0 0
    {bar}
    exempt Tram
    exempt Generator
    address Far: 100 0
    address Near: 1 0
    limit Night: 200  62.9 - - - - - - -
    """) fails OutOfReach { breaches: [Breach { address: 1, band: 1, excess: 0.1 }] }
}

// 60.0 dB rounds up once 40.64 dB is added to it.
test "if an exempt source is just at the figure, the other comes down until it makes no odds" {
  expect cuts_for("""
    source Tram: 0 0  1  60 0 0 0 0 0 0 0
    source Bar:  0 0  1  60 0 0 0 0 0 0 0
    exempt Tram
    address Home: 1 0
    limit Night: 200  60 - - - - - - -
    """)
    == [0, 19.4]
}

test "if every source is exempt and nobody is over, nothing is cut" {
  address = each("", "address Home: 1 0")
  tram = "source Tram: 0 0  1  60 0 0 0 0 0 0 0"
  expect cuts_for("{tram}\nexempt Tram\nlimit Night: 200  60 - - - - - - -\n{address}") == [0]
}
