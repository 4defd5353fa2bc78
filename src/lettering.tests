// Printable ASCII but for the space, and the other characters that the map has to draw.
fn drawable() -> List<Char> {
  List.filled_by(94, i => Char(u8(33 + i))) + "‘’“”„–—ßøæœłẞØÆŒŁ".char_list()
}

test "every character that has to be drawn has a glyph of its own" {
  drawn = drawable().map(c => font.get(c) else missing)
  expect not drawn.has(missing)
  for glyph in drawn { expect drawn.count(other => other == glyph) == 1 }
}

expect font.size == glyphs.outlines.size  // No character has two outlines.

test "every glyph stays inside the bounds that are painted for it" {
  for _, glyph in font {
    for line in glyph.lines {
      for end in [line.from, line.to] { expect -0.1 < end.x <= glyph.width and -11 <= end.y < 3.1 }
    }
  }
}

test "accents are dropped, and other scripts become boxes" {
  expect Lettering("Café", 10) == Lettering("Cafe", 10)
  expect Lettering("東", 10).glyphs == [missing]
}

test "text stands on its baseline, and is as wide as it measures" {
  text = Lettering("HI", 20)
  expect text.width() == 19
  expect Lettering("", 20).width() == 0

  var page = Canvas.filled_by(40, 40, (_, _) => shading.white)
  text.draw(edit page, vec2(10.5, 30.5), shading.black)
  for (x, y) in [(10, 30), (10, 10), (29, 30), (29, 10), (17, 20)] {
    expect page.at(x, y) == shading.black
  }

  for (x, y) in [(7, 20), (32, 20), (10, 7), (10, 33), (17, 26)] {
    expect page.at(x, y) == shading.white
  }
}

// The tests that read a picture use the same font, so they'd miss two digits that were swapped.
test "the digits look like digits" {
  var page = Canvas.filled_by(96, 12, (_, _) => shading.white)
  Lettering("0123456789-.", 10).draw(edit page, vec2(1.5, 10.5), shading.black)
  rows = List.filled_by(11, y => {
    List.filled_by(95, x => if page.at(x + 1, y).g < 0.5 { "#" } else { " " }).join("")
  })

  expect rows.map(row => row.trim_end()).join("\n") == """
     #####     ##  #####   #####       ##    ######    ####  #######   ####    #####
     ## ##   #### ##   ## ##   ##      ##    #        ##          ##  ##  ##  ##   ##
    ##   ## ## ## #    ##       #     ###   ##       ##           ##  #    #  #    ##
    #     #    ##      ##       #    ## #   ## #     #           ##   #    #  #     #
    #     #    ##      ##    ####    ## #   ######  #######      ##   ######  #     #
    #     #    ##     ##     ####   ##  #   #    ## ###   #      #    ######  ##   ##
    #     #    ##    ##         ## ##   #         # ##    ##    ##    #    #   ###### #####
    #     #    ##   ###         ## ########       # ##    ##    ##   ##    ##      ##
    ##   ##    ##  ###          ##      #         # ##    ##   ##    ##    ##      #
     ## ##     ## ###     ###  ##       #   ##   ##  ##  ##    ##     ##  ##     ###         #
     #####     ## #######  ######       #    #####    ####     #      ######   ####         ##
    """
}

test "a fraction doesn't run into the house number before it" {
  expect Lettering("12½", 10).glyphs == Lettering("12", 10).glyphs + [missing]
}

test "any character is spelled out or is one box, and only a digit is drawn with digits" {
  digits = Lettering("0123456789", 10).glyphs
  for code in 0..0x20000 {
    character = Char.of(u32(code)) else continue
    drawn = Lettering("{character}", 10).glyphs
    expect drawn == [missing] or not drawn.has(missing)
    expect unicode.is_digit(character) or not drawn.any(glyph => digits.has(glyph))
  }
}

test "a ligature, a wide digit or a separate accent is drawn as plain text" {
  expect Lettering("ﬁrst ４ Cafe\u{301}…", 10) == Lettering("first 4 Cafe...", 10)
}

test "German and Danish names, quotes and everyday signs aren't boxes" {
  text = each("Großmarkt “Nord” [draft]: 50% load @ night", "Søren’s generator", "Hauptstraße 4")
  expect not Lettering(text, 10).glyphs.has(missing)
}

test "a sign that's struck through is a box, and not the sign that means its opposite" {
  expect Lettering(each("≠", "≮", "≯"), 10).glyphs == [missing]
}
