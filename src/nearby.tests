import vectors { vec2 }

data Patch { x: i8, y: i8, width: u8, height: u8 }

fn Patch.bounds(self) -> Rectangle {
  Rectangle.around(vec2(F64(@x), F64(@y)) * 2, vec2(F64(@width), F64(@height)) / 2)
}

test "a search finds whatever looking at everything would" (patches: List<Patch>, sought: Patch) {
  var nearby = Nearby<Int>()
  for i, patch in patches { nearby.add(i, patch.bounds()) }

  for i, patch in patches {
    if patch.bounds().overlaps(sought.bounds()) {
      expect nearby.any(sought.bounds(), found => found == i)
    }
  }
}

test "a search finds every line that touches it" (ends: List<[i8; 4]>, sought: Patch) {
  lines = ends.map(end => {
    Line { from: vec2(F64(end[0]), F64(end[1])) * 5, to: vec2(F64(end[2]), F64(end[3])) * 5 }
  })

  nearby = of_lines(lines, Rectangle.around(vec2(0.0, 0.0), vec2(700.0, 700.0)))
  for line in lines {
    if line.touches(sought.bounds()) { expect nearby.any(sought.bounds(), found => found == line) }
  }
}
