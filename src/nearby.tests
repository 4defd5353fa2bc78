import vectors { vec2 }

data Patch { x: i8, y: i8, width: u8, height: u8 }

fn Patch.bounds(self) -> Rectangle {
  Rectangle.around(vec2(F64(@x), F64(@y)) * 2, vec2(F64(@width), F64(@height)) / 2)
}

test "a search finds whatever looking at everything would" (patches: List<Patch>, sought: Patch) {
  var nearby = Nearby<Int>()
  for i, patch in patches { nearby.add(i, patch.bounds()) }

  for i, patch in patches {
    if patch.bounds().overlaps(sought.bounds()) {
      expect nearby.any(sought.bounds(), found => found == i)
    }
  }
}
