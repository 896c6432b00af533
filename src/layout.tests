type WordSize = Int where 1 <= it <= 20

test "all of a message can be read, alone on its rows, above the keys" (sizes: List<WordSize>) {
  words = sizes.first_items(40).map(size => "w".repeat(size))
  var frame = Frame.new((min_columns, min_rows))
  beside_panel(edit frame, (edit picture, edit side) => {
    for row in 0..picture.rows {
      picture.put(0, row, "#".repeat(picture.columns), palette.plain)
      side.put(0, row, "#".repeat(side.columns), palette.plain)
    }
  })

  message(edit frame, words.join(" "), palette.plain)
  keys(edit frame, [("q", "quit")])

  text = frame.text()
  rows = text.lines().filter(row => row.contains("w"))
  expect rows.map(row => "{row.trim()}").join(" ") == words.join(" ")
  expect text.lines()[min_rows - 1].trim() == "q quit"

  // A message of the usual length covers none of the body.
  if rows.size <= 2 {
    expect text.lines().count(row => row.contains("#")) == min_rows - 4
  }
}
