// The tables: the levels at the listed addresses, and if there's a limit, the verdicts and the
// cuts.
import unicode
import ./cuts
import ./geometry { Point }
import ./ordinance { Allowed }
import ./scene { Address, Scene, Soundscape }
import ./spectrum { Band, Spectrum, band_count, band_name, octave_names, overall, to_tenths }

// In decibels. Levels that are equal on paper may differ by this much after rounding.
const tie = 1e-9

pub fn tables(scene: Scene) -> Text {
  if scene.ordinance.limits.is_empty() { return address_table(scene) }
  [address_table(scene), verdict_table(scene), cut_table(scene)].join("\n")
}

// Each row has the overall level, the unweighted level in each octave, and the source that's
// loudest there by itself.
fn address_table(scene: Scene) -> Text {
  var header: List<Text> = ["Address", "dB(A)"]
  var alignments: List<unicode.Align> = [:left, :right]
  for name in octave_names {
    header.push(name)
    alignments.push(:right)
  }

  header.push("Loudest source")
  soundscape = scene.soundscape()
  rows = scene.addresses.map(address => row(scene, soundscape, address))
  unicode.format_table([header] + rows, alignments)
}

fn row(scene: Scene, soundscape: Soundscape, address: Address) -> List<Text> {
  heard = soundscape.heard_at(address.position)
  var cells: List<Text> = [address.name]
  for band in 0..band_count { cells.push("{heard.printed_level(band)}") }
  cells.push(loudest_source(scene, soundscape, address.position))
  cells
}

fn loudest_source(scene: Scene, soundscape: Soundscape, listener: Point) -> Text {
  levels = soundscape.each_heard_at(listener).map(heard => heard.level())
  highest = levels.max() else panic("a scene has a source")
  loudest = levels.find_where(level => level >= highest - tie) else panic("one is the highest")
  "{scene.sources[loudest].name} ({to_tenths(levels[loudest])})"
}

// Each address has a row for dB(A), and one for each octave that's over.
fn verdict_table(scene: Scene) -> Text {
  var rows: List<List<Text>> = [["Address", "Limit", "Band", "Level", "Allowed", "Verdict"]]
  soundscape = scene.soundscape()
  for address in scene.addresses {
    heard = soundscape.heard_at(address.position)
    allowed = scene.ordinance.allowed_at(address.position)
    for band in 0..band_count {
      if band == overall or allowed.excess(heard, band) is not none {
        rows.push([address.name] + verdict_cells(scene, allowed, heard, band))
      }
    }
  }

  unicode.format_table(rows, [:left, :left, :left, :right, :right])
}

fn verdict_cells(scene: Scene, allowed: Allowed, heard: Spectrum, band: Band) -> List<Text> {
  level = "{heard.printed_level(band)}"
  allowance = allowed.bands[band] else return ["-", band_name(band), level, "-", "no limit"]
  verdict = if allowed.excess(heard, band) is some(excess) { "over by {excess}" } else { "within" }
  limit = scene.ordinance.limits[allowance.limit]
  [limit.name, band_name(band), level, "{allowance.figure}", verdict]
}

fn cut_table(scene: Scene) -> Text {
  orders = cuts.orders(scene) catch obstacle { return why_no_cuts(scene, obstacle.breaches) }
  var rows: List<List<Text>> = [["Source", "Cut", "Needed for"]]
  for source, order in orders {
    named = scene.sources[source]
    if named.is_exempt {
      rows.push([named.name, "-", "exempt"])
      continue
    }

    reason: Text = if order.needed_for is some(breach) {
      "{scene.addresses[breach.address].name}, {band_name(breach.band)}"
    } else {
      "-"
    }

    rows.push([named.name, "{order.cut}", reason])
  }

  unicode.format_table(rows, [:left, :right])
}

fn why_no_cuts(scene: Scene, breaches: [cuts.Breach]) -> Text {
  var rows: List<List<Text>> = [["Address", "Band", "Exempt sources alone"]]
  for breach in breaches {
    name = scene.addresses[breach.address].name
    rows.push([name, band_name(breach.band), "over by {breach.excess}"])
  }

  reason = "No cuts are given, since the exempt sources alone put an address over."
  "{reason}\n\n{unicode.format_table(rows, [])}"
}
