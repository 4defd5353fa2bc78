// The table of levels at the listed addresses.
import unicode
import ./geometry { Point }
import ./scene { Address, Scene, Soundscape }
import ./spectrum { decibels, octave_names, to_tenths }

// In decibels. Levels that are equal on paper may differ by this much after rounding.
const tie = 1e-9

// Each row has the overall level, the unweighted level in each octave, and the source that's
// loudest there by itself.
pub fn address_table(scene: Scene) -> Text {
  var header: List<Text> = ["Address", "dB(A)"]
  var alignments: List<unicode.Align> = [:left, :right]
  for name in octave_names {
    header.push(name)
    alignments.push(:right)
  }

  header.push("Loudest source")
  soundscape = scene.soundscape()
  rows = scene.addresses.map(address => row(scene, soundscape, address))
  unicode.format_table([header] + rows, alignments)
}

fn row(scene: Scene, soundscape: Soundscape, address: Address) -> List<Text> {
  heard = soundscape.heard_at(address.position)
  var cells: List<Text> = [address.name, "{to_tenths(heard.level())}"]
  for power in heard.octaves { cells.push("{to_tenths(decibels(power))}") }
  cells.push(loudest_source(scene, soundscape, address.position))
  cells
}

fn loudest_source(scene: Scene, soundscape: Soundscape, listener: Point) -> Text {
  levels = soundscape.each_level_at(listener)
  highest = levels.max() else panic("a scene has a source")
  loudest = levels.find_where(level => level >= highest - tie) else panic("one is the highest")
  "{scene.sources[loudest].name} ({to_tenths(levels[loudest])})"
}
