// The map itself: the shaded levels, with the scene drawn over them.
import ./bands { Contours }
import ./canvas { Canvas, Line }
import ./grid { View }
import ./relief
import ./scene { Scene }
import ./symbols

pub fn draw(scene: Scene, view: View, contours: Contours) -> Canvas {
  levels = view.pixel_levels(view.cell_levels(scene.soundscape()))
  var canvas = relief.draw(levels, contours)

  barriers = scene.barriers.map(named => {
    line = named.barrier.line
    (named.kind, Line { from: view.project(line.start), to: view.project(line.end) })
  })

  symbols.draw_barriers(edit canvas, barriers)
  for address in scene.addresses {
    symbols.draw_address(edit canvas, view.project(address.position))
  }

  for named in scene.sources {
    symbols.draw_source(edit canvas, view.project(named.source.position))
  }

  canvas
}
