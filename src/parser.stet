// Reads the officer's file, which has a line for each source, barrier, address, limit, zone and
// exemption. README.md gives the format.
part colons

import unicode
import ./acoustics { Barrier, Distance, Level, Loss, Source }
import ./geometry { Coordinate, Point, Polygon, Segment }
import ./ordinance { Figure, Limit, Ordinance }
import ./scene { Address, Area, BarrierKind, NamedBarrier, NamedSource, Scene }
import ./spectrum { Decibels, octave_count }

pub table Problem   | message: Str {
  unknown_keyword   | "a line begins with title, area, source, wall, berm, address, limit, zone or exempt"
  no_name           | "expected a name, a colon and then the numbers"
  numbers_twice     | "two colons are followed by numbers: give each entry or comment its own line, or reword the name so that no number follows a colon in it"
  bad_number        | "expected a number with at most one decimal place"
  area_numbers      | "an area has 4 numbers: west, south, east and north"
  source_numbers    | "a source has 11 numbers: x, y, the reference distance and 8 levels"
  barrier_numbers   | "a barrier has the x and y of each end, and then 1 loss or 8"
  address_numbers   | "an address has 2 numbers: x and y"
  limit_numbers     | "a limit has a figure in dB(A), and may then have 8 more, each a number or -"
  zone_numbers      | "a zone has the x and y of each of 3 or more corners"
  far_position      | "a position has to be within 100,000 km of the origin"
  bad_distance      | "the reference distance has to be from 0.1 m to 100,000 km"
  bad_level         | "a level has to be from -100 to 200 dB"
  bad_loss          | "a loss has to be from 0 to 200 dB"
  bad_figure        | "a limit's figure has to be from 0 to 200 dB"
  empty_area        | "the area's west has to be less than its east, and its south than its north"
  pointlike_barrier | "the barrier's two ends are the same point"
  source_name_used  | "the name is already used by an earlier source"
  limit_name_used   | "the name is already used by an earlier limit"
  unknown_limit     | "there is no limit with the zone's name"
  second_unzoned    | "this limit has no zone, and nor has an earlier one"
  no_exempt_name    | "expected the name of the source that's exempt"
  unknown_source    | "there is no source with that name"
  second_title      | "there is already a title"
  second_area       | "there is already an area"
  no_area           | "there is no area line, to say what the map covers"
  no_source         | "there is no source line"
}

// A problem with the file as a whole has no line number.
pub data Mistake { line_number: Int?, problem: Problem }

// Meters and decibels are both written to a tenth, so a length's `units` are its decimeters.
type Number = Decimal(1)

// A zone may come before its limit, so their mistakes are only found once every line is read.
data LimitEntry { limit: Limit, line_number: Int }
data ZoneEntry { limit_name: Text, zone: Polygon, line_number: Int }

// Likewise, an exemption may come before its source.
data Exemption { source_name: Text, line_number: Int }

// What has been read so far.
type Draft {
  title: Text? = none,
  area: Area? = none,
  sources: List<NamedSource> = [],
  source_names: Set<Text> = Set(),  // as they're printed
  barriers: List<NamedBarrier> = [],
  addresses: List<Address> = [],
  limits: Map<Text, LimitEntry> = Map(),  // by their names as they're printed
  zones: List<ZoneEntry> = [],
  exemptions: List<Exemption> = [],
}
  claim every named in @sources { @source_names.has(as_printed(named.name)) }
  claim have_distinct_names(@sources)

spec fn have_distinct_names(sources: [NamedSource]) -> Bool {
  every i, later in sources {
    every earlier in sources[..i] { as_printed(earlier.name) != as_printed(later.name) }
  }
}

// A name as the table prints it before a level, with each accent encoded in one way.
fn as_printed(name: Str) -> Text { unicode.nfc(unicode.format_table([["{name} ("]], [])) }

pub fn parse(text: Str) -> Scene {
  // No two sources have the same name, or names that are printed the same.
  claim if succeeds { have_distinct_names(result.sources) }

  var draft = Draft {}
  with_single_breaks = text.trim_prefix("\u{feff}").replace("\r\n", "\n")
  for index, line in unicode.split_where(with_single_breaks, is_line_break) {
    draft.add_line(unicode.trim(line), index + 1) catch problem {
      fail Mistake { line_number: index + 1, problem }
    }
  }

  Draft {
    title,
    area: given_area,
    sources: entered,
    barriers,
    addresses,
    limits,
    zones,
    exemptions,
    ..,
  } = take draft

  ordinance = join_zones(limits, zones)
  sources = mark_exempt(entered, exemptions)
  area = given_area else fail Mistake { line_number: none, problem: :no_area }
  if sources.is_empty() { fail Mistake { line_number: none, problem: :no_source } }
  Scene { title, area, sources, barriers, addresses, ordinance }
}

fn join_zones(take limits: Map<Text, LimitEntry>, zones: [ZoneEntry]) -> Ordinance {
  for entry in zones {
    edit named = limits.get(as_printed(entry.limit_name))
      else fail Mistake { line_number: entry.line_number, problem: :unknown_limit }
    named.limit.zones.push(entry.zone)
  }

  entries = limits.values()
  if entries.filter(entry => entry.limit.zones.is_empty()) is [_, second, ..] {
    fail Mistake { line_number: second.line_number, problem: :second_unzoned }
  }

  Ordinance { limits: entries.map(entry => entry.limit) }
}

fn mark_exempt(take sources: List<NamedSource>, exemptions: [Exemption]) -> List<NamedSource> {
  claim if succeeds { scene.differ_only_in_exemptions(old sources, result) }

  var positions = Map<Text, Size>()
  for position, named in sources { positions[as_printed(named.name)] = position }
  for exemption in exemptions {
    position = positions.get(as_printed(exemption.source_name))
      else fail Mistake { line_number: exemption.line_number, problem: :unknown_source }
    sources[position].is_exempt = true
  }

  sources
}

// Pasted text may have any of these, and an entry mustn't be lost in the comment that's above it.
fn is_line_break(c: Char) -> Bool { c is '\n'..='\r' | '\u{85}' | '\u{2028}' | '\u{2029}' }

fn Draft.add_line(edit self, line: Str, line_number: Int) {
  if line.is_empty() or line.starts_with("#") { return }

  (keyword, rest) = unicode.split_prefix_where(line, c => not c.is_space())
  match keyword {
    "title" => {
      if @title is not none { fail Problem.second_title }
      @title = unicode.trim(rest)
    }
    "area" => {
      if @area is not none { fail Problem.second_area }
      @area = parse_area(rest)
    }
    "source" => @add_source(parse_source(rest))
    "wall" => @barriers.push(parse_barrier(:wall, rest))
    "berm" => @barriers.push(parse_barrier(:berm, rest))
    "address" => @addresses.push(parse_address(rest))
    "limit" => @add_limit(parse_limit(rest), line_number)
    "zone" => @zones.push(parse_zone(rest, line_number))
    "exempt" => @exemptions.push(parse_exemption(rest, line_number))
    else => fail Problem.unknown_keyword
  }
}

fn Draft.add_source(edit self, take named: NamedSource) {
  printed = as_printed(named.name)
  if @source_names.has(printed) { fail Problem.source_name_used }

  @source_names.add(printed)
  @sources.push(named)
}

fn Draft.add_limit(edit self, take limit: Limit, line_number: Int) {
  printed = as_printed(limit.name)
  if @limits.has(printed) { fail Problem.limit_name_used }

  @limits[printed] = LimitEntry { limit, line_number }
}

fn parse_area(text: Str) -> Area {
  [west, south, east, north] = parse_numbers(text) else fail Problem.area_numbers
  southwest = to_point(west, south)
  northeast = to_point(east, north)
  if southwest.x >= northeast.x or southwest.y >= northeast.y { fail Problem.empty_area }
  Area { southwest, northeast }
}

fn parse_source(text: Str) -> NamedSource {
  (name, numbers) = parse_named(text, fewest_numbers: 3 + octave_count)
  if numbers.size != 3 + octave_count { fail Problem.source_numbers }

  position = to_point(numbers[0], numbers[1])
  distance = Distance.of(numbers[2].units) else fail Problem.bad_distance
  var levels: [Level; octave_count] = [0; octave_count]
  for octave, number in numbers[3..] {
    levels[octave] = Level.of(Decibels.units(number.units)) else fail Problem.bad_level
  }

  NamedSource { name, source: Source(position, distance, levels) }
}

fn parse_barrier(kind: BarrierKind, text: Str) -> NamedBarrier {
  (name, numbers) = parse_named(text, fewest_numbers: 5)
  has_one_loss = numbers.size == 5
  if not has_one_loss and numbers.size != 4 + octave_count { fail Problem.barrier_numbers }

  line = Segment { start: to_point(numbers[0], numbers[1]), end: to_point(numbers[2], numbers[3]) }
  if line.start == line.end { fail Problem.pointlike_barrier }

  var losses: [Loss; octave_count] = [0; octave_count]
  for octave in 0..octave_count {
    number = numbers[if has_one_loss { 4 } else { 4 + octave }]
    losses[octave] = Loss.of(Decibels.units(number.units)) else fail Problem.bad_loss
  }

  NamedBarrier { name, kind, barrier: Barrier(line, losses) }
}

fn parse_address(text: Str) -> Address {
  (name, [x, y]) = parse_named(text, fewest_numbers: 2) else fail Problem.address_numbers
  Address { name, position: to_point(x, y) }
}

fn parse_limit(text: Str) -> Limit {
  (name, after) = split_name(text, :figures)
  words = unicode.words(after)
  if words.size != 1 and words.size != 1 + octave_count { fail Problem.limit_numbers }

  var limit = Limit { name, total: parse_figure(words[0]), octaves: [none; octave_count] }
  for octave, word in words[1..] {
    if word != "-" { limit.octaves[octave] = parse_figure(word) }
  }

  limit
}

fn parse_figure(word: Str) -> Figure {
  number = Number.read(word) else fail Problem.bad_number
  Figure.of(Decibels.units(number.units)) else fail Problem.bad_figure
}

fn parse_zone(text: Str, line_number: Int) -> ZoneEntry {
  (limit_name, numbers) = parse_named(text, fewest_numbers: 6)
  if numbers.size < 6 or numbers.size % 2 != 0 { fail Problem.zone_numbers }

  corners = numbers.chunks(2).map(pair => to_point(pair[0], pair[1]))
  ZoneEntry { limit_name, zone: Polygon { corners }, line_number }
}

fn parse_exemption(text: Str, line_number: Int) -> Exemption {
  source_name = parse_name(text) else fail Problem.no_exempt_name
  Exemption { source_name, line_number }
}

// Reads "NAME: NUMBERS".
fn parse_named(text: Str, fewest_numbers: Int) -> (Text, List<Number>) {
  (name, after) = split_name(text, :numbers(fewest_numbers))
  (name, parse_numbers(after))
}

// The name, and what follows the last colon.
fn split_name(text: Str, expected: Expected) -> (Text, Str) {
  (before, some(after)) = text.cut_last(':') else fail Problem.no_name
  name = parse_name(before) else fail Problem.no_name
  match doubt_about(text, expected) {
    some(:number_in_name | :entry_after_time) => fail Problem.numbers_twice
    some(:minutes_as_figure) => fail Problem.no_name
    none => (name, after)
  }
}

fn parse_name(text: Str) -> Text? {
  name = unicode.trim(text)
  if name.is_empty() { none } else { name.replace("\t", " ") }
}

fn parse_numbers(text: Str) -> List<Number> {
  unicode.words(text).map(word => Number.read(word) else fail Problem.bad_number)
}

fn to_point(x: Number, y: Number) -> Point {
  Point {
    x: Coordinate.of(x.units) else fail Problem.far_position,
    y: Coordinate.of(y.units) else fail Problem.far_position,
  }
}
