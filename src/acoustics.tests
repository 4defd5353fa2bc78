import ./spectrum { decibels, to_tenths }

fn point(x: Coordinate, y: Coordinate) -> Point { Point { x, y } }

const origin = point(0, 0)

// It measures 80 dB in every octave at 10 m, which is 87 dB(A).
const generator = Source(origin, 100, [80; octave_count])

fn wall_at(x: Coordinate, losses: [Loss; octave_count]) -> Barrier {
  Barrier(Segment { start: point(x, -100), end: point(x, 100) }, losses)
}

fn level_at(x: Coordinate, sources: [Source], barriers: [Barrier]) -> Decibels {
  to_tenths(heard_at(point(x, 0), sources, barriers).level())
}

test "each doubling of the distance takes off 6 dB" {
  expect [50, 100, 200, 400, 1000].map(x => level_at(x, [generator], [])) == [93, 87, 81, 74.9, 67]
}

test "the level stops rising at 1 m, or at the reference distance if that's nearer" {
  expect [10, 5, 0].map(x => level_at(x, [generator], [])) == [107, 107, 107]

  fan = Source(origin, 5, [80; octave_count])
  expect [10, 5, 0].map(x => level_at(x, [fan], [])) == [81, 87, 87]
}

test "two generators are 3 dB louder than one" {
  expect level_at(100, [generator, generator], []) == 90
}

test "a barrier only shields what's behind it" {
  wall = wall_at(50, [12; octave_count])
  expect level_at(100, [generator], [wall]) == 75
  expect level_at(-100, [generator], [wall]) == 87
}

test "in each octave, the most effective barrier on the path decides the loss" {
  barriers = [wall_at(30, [1, 2, 3, 4, 5, 6, 7, 8]), wall_at(60, [4; octave_count])]
  heard = heard_at(point(100, 0), [generator], barriers)
  expect heard.octaves.map(power => to_tenths(decibels(power))) == [76, 76, 76, 76, 75, 74, 73, 72]
}

test "the corner of a bent wall neither leaks nor counts twice" {
  corner = point(50, 0)
  barriers = [point(0, 50), point(0, -50)].map(
    end => Barrier(Segment { start: corner, end }, [12; octave_count])
  )
  expect level_at(100, [generator], barriers) == 75
}

test "the extremes of every range give a finite level" {
  far = geometry.max_coordinate
  loudest = Source(origin, far, [200; octave_count])
  expect level_at(0, [loudest], []) == 367

  faintest = Source(point(-far, 0), 1, [-100; octave_count])
  expect level_at(far, [faintest], [wall_at(0, [200; octave_count])]) == -479
}

// A small site, so that generated barriers are often in the way.
type Near = Int where -20 <= it <= 20
data Spot { x: Near, y: Near }
data SourceEntry { spot: Spot, distance: Distance, levels: [Level; octave_count] }
data BarrierEntry { start: Spot, end: Spot, losses: [Loss; octave_count] }

fn Spot.point(self) -> Point { point(@x, @y) }
fn SourceEntry.source(self) -> Source { Source(@spot.point(), @distance, @levels) }

fn BarrierEntry.barrier(self) -> Barrier {
  Barrier(Segment { start: @start.point(), end: @end.point() }, @losses)
}

// Works in decibels, as the officer would on paper.
fn level_on_paper(listener: Spot, sources: [SourceEntry], barriers: [BarrierEntry]) -> F64 {
  weights = [-26.2, -16.1, -8.6, -3.2, 0.0, 1.2, 1.0, -1.1]
  var sum = 0.0
  for source in sources {
    reference = F64(source.distance) / 10
    meters = F64(listener.x - source.spot.x).hypot(F64(listener.y - source.spot.y)) / 10
    falloff = 20 * (max(meters, min(reference, 1.0)) / reference).log10()
    in_the_way =
      barriers.filter(entry => crosses(source.spot.point(), listener.point(), entry.barrier().line))
    for octave, level in source.levels {
      loss = in_the_way.map(entry => F64(entry.losses[octave])).max() else 0.0
      sum += F64(10).pow((F64(level) - falloff - loss + weights[octave]) / 10)
    }
  }

  10 * sum.log10()
}

test "the level matches a calculation on paper" (
  listener: Spot,
  first: SourceEntry,
  others: List<SourceEntry>,
  barriers: List<BarrierEntry>,
) {
  sources = others + [first]
  heard = heard_at(
    listener.point(),
    sources.map(entry => entry.source()),
    barriers.map(entry => entry.barrier()),
  )
  expect heard.level().is_near(level_on_paper(listener, sources, barriers), 1e-9)
}

// The proofs are about powers. These two check the same rules in decibels.
test "together, sources are between the loudest and that plus 10 log10 of their number" (
  listener: Spot,
  first: SourceEntry,
  others: List<SourceEntry>,
  entries: List<BarrierEntry>,
) {
  sources = (others + [first]).map(entry => entry.source())
  barriers = entries.map(entry => entry.barrier())
  alone = sources.map(source => source.heard_at(listener.point(), barriers).level())
  loudest = alone.max() else panic("there is a source")
  together = heard_at(listener.point(), sources, barriers).level()
  expect loudest <= together <= loudest + 10 * F64(sources.size).log10() + 1e-9
}

test "adding a barrier never raises the level" (
  listener: Spot,
  source_entries: List<SourceEntry>,
  entries: List<BarrierEntry>,
  added: BarrierEntry,
) {
  sources = source_entries.map(entry => entry.source())
  barriers = entries.map(entry => entry.barrier())
  before = heard_at(listener.point(), sources, barriers).level()
  expect heard_at(listener.point(), sources, barriers + [added.barrier()]).level() <= before
}
