// What a player reads on the terminal.

pub data Screen { text: Text }

// Returns it as one line, with one space between words.
pub fn Screen.unwrapped(self) -> Text { @text.words().list().join(" ") }

// Whether the phrase is there, however it's spaced or wrapped. A number at either end of it has to
// be there whole.
pub fn Screen.shows(self, phrase: Str) -> Bool {
  line = " {@unwrapped()} "
  var from = 0
  while line.bytes[from..].find_bytes(phrase) is some(offset) {
    start = from + offset
    if not splits_number(line, start) and not splits_number(line, start + phrase.size) {
      return true
    }

    from = start + 1
  }

  false
}

fn splits_number(line: Str, at: Size) -> Bool { line[at - 1].is_digit() and line[at].is_digit() }

pub fn Screen.shows_all(self, phrases: [Str]) -> Bool { phrases.all(phrase => @shows(phrase)) }

// Whether the phrase is the last thing above the row of keys.
pub fn Screen.ends_message_with(self, phrase: Str) -> Bool {
  (above_keys, _) = @text.cut_last('\n')
  Screen { text: above_keys }.unwrapped().ends_with(phrase)
}

test "a phrase is found across spaces and rows, but not in part of a number" {
  screen = Screen { text: "Purse     40\n10 of 24 stars, or 4 of 24" }
  expect screen.shows_all(["Purse 40", "40 10 of 24 stars", "4 of 24"])
  expect not screen.shows(each("Purse 4", "0 of 24 stars", "Purse 41"))
}
