// How far each source has to come down, by the procedure that README.md gives.
import parallel
import ./ordinance { Allowed }
import ./scene { NamedSource, Scene }
import ./spectrum { Band, Decibels, Spectrum, band_count, decibels, silence, to_tenths }

// The step by which a cut is made, or given back.
const notch: Decibels = 0.1

// A figure that's exceeded. `address` is a position among the scene's.
pub data Breach { address: Size, band: Band, excess: Decibels }

// What one source's operator is told.
pub data Order { cut: Decibels, needed_for: Breach? }

// The exempt sources exceed these figures by themselves, so no cuts could be enough.
pub data OutOfReach { breaches: List<Breach> }

// One for each source, in the scene's order.
pub fn orders(scene: Scene) -> List<Order> {
  claim if succeeds { result.size == scene.sources.size }

  // An exempt source is never given a cut.
  claim if succeeds {
    every source, named in scene.sources {
      if named.is_exempt { result[source].cut == 0 }
    }
  }

  // Orders are withheld just when the exempt sources alone put somebody over.
  claim fails
    == exempt_alone_are_over(listeners_in(scene), scene.sources.map(named => named.is_exempt))

  // With every cut, nobody is over. With 0.1 dB less of any one, somebody is.
  claim if succeeds { not is_anyone_over(listeners_in(scene), cuts_in(result)) }
  claim if succeeds {
    every source, cut in cuts_in(result) {
      cut == 0
        or (cut > 0
          and is_anyone_over(listeners_in(scene), with_cut(cuts_in(result), source, cut - 0.1)))
    }
  }

  listeners = listeners_in(scene)
  cuttable = Cuttable(scene.sources)
  breaches = exempt_breaches(listeners, cuttable)
  if not breaches.is_empty() { fail OutOfReach { breaches } }

  cuts = needed_cuts(listeners, cuttable)
  parallel.filled_by(cuts.size, source => {
    cut = cuts[source]
    if cut == 0 { return Order { cut, needed_for: none } }
    Order { cut, needed_for: furthest_over(listeners, with_cut(cuts, source, 0)) }
  })
}

spec fn cuts_in(ordered: [Order]) -> [Decibels] { ordered.map(order => order.cut) }

// The positions of the sources that aren't exempt, in order, among `source_count` in all. With
// flags in their place, every notch would cost a pass over the exempt ones too.
type Cuttable { positions: List<Size>, source_count: Size }

fn Cuttable.new(sources: [NamedSource]) -> Cuttable {
  claim result.source_count == sources.size
  claim result.exempt_flags() == sources.map(named => named.is_exempt)

  all = List.filled_by(sources.size, source => Size(source))
  Cuttable {
    positions: all.filter(source => not sources[source].is_exempt),
    source_count: sources.size,
  }
}

spec fn Cuttable.exempt_flags(self) -> [Bool] {
  List.filled_by(@source_count, source => not @positions.has(source))
}

// An address. `alone` has what it hears of each source before any cut.
data Listener { alone: List<Spectrum>, allowed: Allowed }

fn listeners_in(scene: Scene) -> List<Listener> {
  // No address is left out, or given another's sound or figures.
  claim result.size == scene.addresses.size
  claim every i, address in scene.addresses {
    identical(result[i].alone, scene.soundscape().each_heard_at(address.position))
      and result[i].allowed == scene.ordinance.allowed_at(address.position)
  }

  soundscape = scene.soundscape()
  parallel.map(scene.addresses, address => {
    Listener {
      alone: soundscape.each_heard_at(address.position),
      allowed: scene.ordinance.allowed_at(address.position),
    }
  })
}

// The share of a source's power that a cut leaves.
fn share_left(cut: Decibels) -> F64 { F64(10).pow(-F64(cut) / 10) }

// This adds in the same order as the table does, so with no cuts it's the same to the last bit.
fn Listener.heard(self, shares: [F64]) -> Spectrum {
  var total = silence
  for source, sound in @alone { total = total + sound * shares[source] }
  total
}

fn with_cut(cuts: [Decibels], source: Size, cut: Decibels) -> List<Decibels> {
  var changed = copy cuts
  changed[source] = cut
  changed
}

spec fn all_are_within(listeners: [Listener], cuts: [Decibels]) -> Bool {
  every listener in listeners {
    listener.allowed.is_met_by(listener.heard(cuts.map(share_left)))
  }
}

fn is_anyone_over(listeners: [Listener], cuts: [Decibels]) -> Bool {
  claim result == not all_are_within(listeners, cuts)

  shares = cuts.map(share_left)
  listeners.any(listener => listener.allowed.is_exceeded_by(listener.heard(shares)))
}

// Visits every figure that's exceeded with these shares of the sources' power, row by row.
inline fn each_breach(listeners: [Listener], shares: [F64], visit: fn(Breach)) {
  for address, listener in listeners {
    heard = listener.heard(shares)
    for band in 0..band_count {
      excess = listener.allowed.excess(heard, band) else continue
      visit(Breach { address, band, excess })
    }
  }
}

// On a tie, it's the one whose row is earlier.
fn furthest_over(listeners: [Listener], cuts: [Decibels]) -> Breach? {
  claim (result is none) == all_are_within(listeners, cuts)

  var furthest: Breach? = none
  each_breach(listeners, cuts.map(share_left), breach => {
    if furthest is some(earlier) and earlier.excess >= breach.excess { return }
    furthest = breach
  })

  furthest
}

spec fn exempt_alone_are_over(listeners: [Listener], exempt: [Bool]) -> Bool {
  shares = exempt.map(is_exempt => if is_exempt { 1.0 } else { 0.0 })
  exempt.has(true)
    and any listener in listeners { not listener.allowed.is_met_by(listener.heard(shares)) }
}

// The rows that would still be over if every source that isn't exempt were silent.
fn exempt_breaches(listeners: [Listener], cuttable: Cuttable) -> List<Breach> {
  claim (result.size > 0) == exempt_alone_are_over(listeners, cuttable.exempt_flags())

  var shares = List.filled(cuttable.source_count, 1.0)
  for source in cuttable.positions { shares[source] = 0 }

  // These are the shares that the claim speaks of.
  spec exempt = cuttable.exempt_flags()
  prove identical(shares, exempt.map(is_exempt => if is_exempt { 1.0 } else { 0.0 }))
  if not shares.has(1.0) { return [] }  // Silence has no level.

  var breaches = List<Breach>()
  each_breach(listeners, shares, breach => breaches.push(breach))
  breaches
}

// This only ends if the exempt sources alone put nobody over.
fn needed_cuts(listeners: [Listener], cuttable: Cuttable) -> List<Decibels> {
  claim result.size == cuttable.source_count
  claim every source, cut in result { cuttable.positions.has(source) or cut == 0 }

  claim all_are_within(listeners, result)
  claim every source, cut in result {
    cut == 0 or (cut > 0 and is_anyone_over(listeners, with_cut(result, source, cut - 0.1)))
  }

  var lowering = Lowering(cuttable.source_count)

  // Once is enough, but the claims then needn't rely on how the cuts were chosen.
  while furthest_over(listeners, lowering.cuts) is some(breach) {
    lowering.cut_from(breach.excess, listeners, cuttable)
  }

  var cuts = lowering.cuts
  while give_back(listeners, edit cuts) {}
  cuts
}

// The cuts so far. The share that each leaves is kept too, since it's slow to work out.
type Lowering { cuts: List<Decibels>, shares: List<F64> }
  claim @shares.size == @cuts.size
  claim every source, cut in @cuts { identical(@shares[source], share_left(cut)) }

fn Lowering.new(source_count: Size) -> Lowering {
  cuts = List.filled(source_count, Decibels(0))
  Lowering { cuts, shares: cuts.map(share_left) }
}

fn Lowering.cut_a_notch(edit self, source: Size) {
  @cuts[source] += notch
  @shares[source] = share_left(@cuts[source])
}

// The procedure's first part, from the greatest excess down. A cut raises no level, so a row that's
// been passed can't be that far over again, and one pass takes all of an excess's steps in order.
fn Lowering.cut_from(edit self, greatest: Decibels, listeners: [Listener], cuttable: Cuttable) {
  claim only_deepens(old @cuts, @cuts, cuttable)

  var last_excess = List.filled(listeners.size, greatest)  // Each can only have fallen since.
  for tenths in reverse 1..=greatest.units {
    target = Decibels.units(tenths)
    for address, listener in listeners {
      if last_excess[address] < target { continue }
      last_excess[address] = @cut_below(target, listener, cuttable)
    }
  }
}

// No cut is less than it was, and an exempt source's is the same.
spec fn only_deepens(before: [Decibels], after: [Decibels], cuttable: Cuttable) -> Bool {
  after.size == before.size and every source, cut in after {
    cut >= before[source] and (cuttable.positions.has(source) or cut == before[source])
  }
}

// Cuts until no band's excess is as much as `target`. Returns no less than the greatest that's
// left.
fn Lowering.cut_below(
  edit self,
  target: Decibels,
  listener: Listener,
  cuttable: Cuttable,
) -> Decibels {
  claim only_deepens(old @cuts, @cuts, cuttable)

  var heard = listener.heard(@shares), left = Decibels(0)
  for band in 0..band_count {
    while listener.allowed.excess(heard, band) is some(excess) {
      if excess < target {
        left = max(left, excess)
        break
      }

      @cut_a_notch(listener.loudest(band, cuttable.positions, @shares))
      heard = listener.heard(@shares)
    }
  }

  left
}

// Levels are rounded before they're compared, and on a tie it's the first.
fn Listener.loudest(self, band: Band, among: [Size], shares: [F64]) -> Size {
  claim among.has(result)

  powers = among.map(source => @alone[source].power_in(band) * shares[source])
  most = powers.max() else panic("the exempt sources alone aren't over, so there's another")
  level = to_tenths(decibels(most))

  // Logarithms are slow, and a tenth of a decibel is under 3% of the power.
  first = powers.find_where(power => power > 0.97 * most and to_tenths(decibels(power)) == level)
    else panic("one is the loudest")
  among[first]
}

// One round of the procedure's second part. Returns whether it gave anything back.
fn give_back(listeners: [Listener], edit cuts: List<Decibels>) -> Bool {
  claim cuts.size == (old cuts).size
  claim every source, cut in cuts { cut <= (old cuts)[source] }
  claim if all_are_within(listeners, old cuts) { all_are_within(listeners, cuts) }
  claim if (old cuts).all(cut => cut >= 0) { cuts.all(cut => cut >= 0) }
  claim result or every source, cut in cuts {
    cut <= 0 or is_anyone_over(listeners, with_cut(cuts, source, cut - 0.1))
  }

  var has_given = false
  for source in 0..cuts.size {
    if cuts[source] <= 0 { continue }
    eased = with_cut(cuts, source, cuts[source] - notch)
    if not is_anyone_over(listeners, eased) { (cuts, has_given) = (eased, true) }
  }

  has_given
}
