// A player for the tests, who types keys and reads the screen. A Session runs the view with no
// terminal.
import extra/term_ui as ui
import ../app { App }
import ../campaign { Campaign }
import ../desk { Desk }
import ../sample_jobs { campaign_at }
import ../site { Move }
import ../towers { Id }
import ../view
import ./screen { Screen }

pub const up = "\x1b[A"
pub const down = "\x1b[B"
pub const right = "\x1b[C"
pub const escape = "\x1b"
pub const left = "\x1b[D"

// The keys that end the Dovecote in a day, at a loss of 25. They leave its replay showing.
pub const quick_wreck = "c\tx\r"

// These end it with a collapse on each of two days, a profit of 6 and one star.
pub const slow_wreck = "c\t\t\t\t\tx\r\r\t\tx\r"

// What the game says that the foreman's help costs.
pub const foremans_price = "two stars at most"

pub fn foremans_keys(id: Id) -> Text { "f".repeat(id.contract().foremans_moves().size) }

pub data Player { app: App, session: ui.Session }

// Opens that contract, in a campaign that has won all of those before it.
pub fn Player.new(id: Id, size: (Int, Int) = (80, 24), moves: [Move] = []) -> Player {
  var opened = App.new(campaign_at(id, moves))
  opened.choose(Int(id) - Int(opened.chosen))
  opened.open_job()
  Player { app: opened, session: ui.Session.new(size) }
}

// Begins at the board of a new campaign.
pub fn Player.starting_out() -> Player {
  Player { app: App.new(Campaign.new()), session: ui.Session.new((80, 24)) }
}

pub fn Player.desk(self) -> Desk { @app.desk else panic("a job is open") }

// Returns the screen after these keys are typed.
pub fn Player.types(edit self, keys: Str) -> Screen {
  @session.send_keys(keys)
  frame =
    @session.render((edit provider) => with ui.View = edit provider { view.show(edit @app, none) })
  Screen { text: frame.text() }
}

pub fn screen_after(id: Id, keys: Str) -> Screen {
  var player = Player(id)
  player.types(keys)
}

// Tabs to that piece. Pieces are numbered from 1, as on the screen.
pub fn Player.picks(edit self, number: Int) {
  while @desk().selected != number - 1 { _ = @types("\t") }
}

pub fn Player.orders(edit self, numbers: [Int]) {
  for number in numbers {
    @picks(number)
    _ = @types("x")
  }
}

// Orders these pieces down on each day, and works it.
pub fn Player.works(edit self, days: [List<Int>]) -> Screen {
  for day in days {
    @orders(day)
    _ = @types("\r")
    if @desk().is_animating() { _ = @types("\r") }
  }

  @types("")
}

// Makes the moves of the foreman's plan, as the player's own.
pub fn Player.copies_plan(edit self) -> Screen {
  for move in @desk().contract.foremans_moves() { @app.change_desk((edit it) => it.play(move)) }
  @types("")
}

// Presses f until the account shows, and returns it.
pub fn Player.hands_over(edit self) -> Screen {
  for _ in 0..200 {
    if @desk().shows_account() { break }
    _ = @types("f")
  }

  @types("")
}

// Turns down the foreman's offer, and returns the game, which now remembers it.
pub fn Player.declines_offer(edit self) -> App {
  (screen, before) = (@types(""), copy @app)
  expect @types("Fn") == screen and @app.campaign == before.campaign
  expect @desk().job == before.desk?.job
  @app
}

// Returns each step of the replay that's showing, from the first to the last.
pub fn Player.watches(edit self, steps: Size) -> List<Screen> {
  var screens: List<Screen> = [@types(left)]
  for _ in 1..steps { screens.push(@types(right)) }
  screens
}

// Ends the game, and returns the first screen of the next.
pub fn Player.relaunches(edit self) -> Screen {
  @app = App.new(@app.campaign)
  @types("")
}

// Leaves the Dovecote standing, but with no safe finish.
pub fn lost_dovecote() -> Player {
  var player = Player(:dovecote)
  _ = player.types("cc")
  expect player.works([[4, 7, 8, 9]]).shows("Purse 43")
  expect player.desk().job.site.falls.is_empty()
  player
}
