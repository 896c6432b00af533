import ./towers { Id }

fn drawn(id: Id, size: (Int, Int), selected: Size? = none, shows_numbers: Bool = false) -> Frame {
  terms = id.contract().terms
  var frame = Frame.new(size)
  camera = camera_for(terms, frame)
  draw_street(edit frame, camera, Site.new(terms), [])
  draw_tower(edit frame, camera, terms.tower, selected, shows_numbers)
  frame
}

test "timber, stone, iron and wear can be told apart without color" {
  gate = drawn(:tollgate, (49, 20)).text()
  expect gate.contains("■━━━━━━━━━━━━━━━■━━━━^ö^") and gate.contains("■▓▓▓▓▓▓▓▓▓▓▓▓▓▓▓■")
  expect gate.contains("//") and gate.contains("glassworks")
  expect drawn(:watchpost, (49, 20), selected: 1).text().contains("║             ▶ §")
}

test "sloping iron is an unbroken slope, up to the belfry's bell and out from the turret's stalk" {
  belfry = drawn(:belfry, (48, 20)).text()
  expect belfry.contains("║  ▗▞▘ ▝▚▖  ║\n") and belfry.contains("║▗▞▘     ▝▚▖║\n")
  turret = drawn(:turret, (48, 20)).text()
  expect turret.contains(" ▝▚▖     ▗▞▘") and turret.contains("   ▝▚▖ ▗▞▘")
}

// Returns the glyphs of a lone member that moves over by `across` ells in a storey.
fn glyphs_of(material: Material, is_worn: Bool, across: Int, storey_rows: Int) -> Set<Char> {
  var frame = Frame.new((60, 8))
  bar = piece.member(material, (0, 0), (across, 1), is_worn)
  draw_piece(edit frame, Camera { left: 30, ground: 7, storey_rows }, bar, palette.plain)
  Set.of(frame.text().char_list().filter(it => it is not ' ' | '\n' | '■'))
}

test "sloping iron leans its own way at any scale, and shares no glyph with timber" {
  (across, rows) = (each(-11, -6, -3, 3, 4, 7, 11), each(min_storey_rows..=max_storey_rows))
  is_worn = each(false, true)
  iron = glyphs_of(:iron, is_worn, across, rows)
  expect iron.has('▞') == (across > 0) and iron.has('▚') == (across < 0)
  expect not iron.has_any(glyphs_of(:timber, is_worn, across, rows))
}

test "each member is colored by its strain, and can show it as a number" {
  frame = drawn(:watchpost, (49, 20), shows_numbers: true)
  runs = frame.runs().flat_map(row => row)
  expect runs.any(run => run.text == "§" and run.style == palette.for_strain(93))
  expect runs.any(run => run.text == "║" and run.style == palette.for_strain(34))
  expect frame.text().contains("93") and palette.for_strain(100) != palette.for_strain(101)
}

test "every contract fits on the frame, and no piece is hidden" {
  (id, size) = (each(Id.all), each((48, 20), (60, 40), (170, 56)))
  terms = id.contract().terms
  camera = camera_for(terms, Frame.new(size))
  for i, piece in terms.tower {
    (from, to) = piece.ends()
    for (column, row) in [camera.cell(from), camera.cell(to)] {
      expect 0 <= column < size.0 and 0 <= row < size.1
    }

    runs = drawn(id, size, selected: i).runs().flat_map(row => row)
    expect runs.any(run => run.style.background == palette.selected(palette.plain).background)
  }
}
