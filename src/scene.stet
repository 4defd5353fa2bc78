// What the officer entered, and the part of it that decides the levels.
import ./acoustics { Barrier, Source }
import ./geometry { Point }
import ./ordinance { Ordinance }
import ./spectrum { Spectrum }

pub data Area { southwest: Point, northeast: Point }
  where southwest.x < northeast.x and southwest.y < northeast.y

// These are in decimeters.
pub fn Area.width(self) -> Int { @northeast.x - @southwest.x }
pub fn Area.height(self) -> Int { @northeast.y - @southwest.y }

pub type BarrierKind = wall | berm

pub data NamedSource { name: Text, source: Source, is_exempt: Bool = false }
pub data NamedBarrier { name: Text, kind: BarrierKind, barrier: Barrier }
pub data Address { name: Text, position: Point }

pub data Scene {
  title: Text?,
  area: Area,
  sources: List<NamedSource>,
  barriers: List<NamedBarrier>,
  addresses: List<Address>,
  ordinance: Ordinance = Ordinance {},
} where sources.size > 0

// The parts of a scene that decide its levels.
pub type Soundscape { sources: List<Source>, barriers: List<Barrier> }

pub fn Scene.soundscape(self) -> Soundscape {
  // Everything counts, even outside the area.
  claim result.sources.size == @sources.size, result.barriers.size == @barriers.size
  claim every i, named in @sources { identical(result.sources[i], named.source) }
  claim every i, named in @barriers { identical(result.barriers[i], named.barrier) }

  Soundscape {
    sources: @sources.map(named => named.source),
    barriers: @barriers.map(named => named.barrier),
  }
}

// Every level in the tables and on the map comes from the soundscape.
pub proof fn limits_change_no_level(site: Scene, other: Ordinance, listener: Point) {
  claim identical(
    Scene { ..site, ordinance: other }.soundscape().heard_at(listener),
    site.soundscape().heard_at(listener),
  )
}

pub proof fn exemptions_change_no_level(site: Scene, other: List<NamedSource>, listener: Point) {
  require differ_only_in_exemptions(site.sources, other)

  claim identical(
    Scene { ..site, sources: other }.soundscape().heard_at(listener),
    site.soundscape().heard_at(listener),
  )
}

pub spec fn differ_only_in_exemptions(sources: [NamedSource], others: [NamedSource]) -> Bool {
  sources.size == others.size and every i, named in sources {
    others[i].name == named.name and identical(others[i].source, named.source)
  }
}

pub fn Soundscape.heard_at(self, listener: Point) -> Spectrum {
  // So what acoustics proves holds for the table.
  claim identical(result, acoustics.heard_at(listener, @sources, @barriers))

  acoustics.heard_at(listener, @sources, @barriers)
}

pub fn Soundscape.heard_at_each(self, listeners: [Point]) -> List<Spectrum> {
  // And so it holds for the grid, which agrees with the table.
  claim result.size == listeners.size
  claim every i, listener in listeners { identical(result[i], @heard_at(listener)) }

  acoustics.heard_at_each(listeners, @sources, @barriers)
}

// Each source by itself, in the scene's order.
pub fn Soundscape.each_heard_at(self, listener: Point) -> List<Spectrum> {
  @sources.map(source => source.heard_at(listener, @barriers))
}
