// take-down-the-tower [--saves FOLDER]
//
// Runs the game on the terminal until the player quits, and saves the campaign as it changes.
import cli
import io
import screen_io { ScreenIo }
import settings
import terminal
import extra/term_ui as ui
import ./app { App }
import ./save { SaveFile }
import ./view

// Dismantle condemned towers, beam by beam. Press ? in the game for the keys and the rules.
data Options {
  saves: cli.File?,  // keep the campaign in this folder
}

Options is cli.Cli { saves as "--saves FOLDER" }

// Every write goes through `State.save`, so its claim covers them all.
claim never uses files except [files.read, io.make_private_folders, io.lock, State.save]

// How long the program has to finish after a signal such as SIGTERM.
const time_to_stop = 5s
const save_delay = 200ms

// Why the game couldn't start, or couldn't finish saving.
type Failure =
  | no_folder(settings.Invalid)
  | bad_folder(io.Error)
  | already_open
  | bad_campaign(folder: Path, reason: LogLine)
  | no_terminal(reason: LogLine)
  | not_saved(save.Problem)

fn Failure.message(self) -> LogLine {
  match self {
    :no_folder(setting) => "{setting}"
    :bad_folder(error) => "can't keep a campaign: {error}"
    :already_open => "another game has this campaign open"
    :bad_campaign(folder, reason) =>
      "can't load campaign.json in {folder.display()}, so it's left as it is: {reason}"
    :no_terminal(reason) => "can't use the terminal: {reason}"
    :not_saved(problem) => "your last moves weren't saved: {problem}"
  }
}

fn save_folder(options: Options) -> Path {
  if options.saves is some(folder) { return folder.path() }
  settings.path("XDG_STATE_HOME/take-down-the-tower")
    else settings.path("HOME/.local/state/take-down-the-tower")
    else fail settings.invalid("HOME", "it isn't set, so name a folder with --saves")
}

// Makes the folder if it's missing, and keeps other games out of it until the lock is dropped.
fn lock_folder(folder: Path) -> io.Lock {
  io.make_private_folders(folder) catch e { fail Failure.bad_folder(e) }
  io.lock("{folder}/", 0s) catch e {
    fail if e.reason is :busy { Failure.already_open } else { Failure.bad_folder(e) }
  }
}

// `waiting_since` is when the wait for the next save began, if one is needed.
type State { app: App, file: SaveFile, waiting_since: MonotonicTime? = none }
  claim @file.is_matched_by(@app.campaign)

fn State.needs_saving(self) -> Bool { @file.is_behind(@app.campaign) }

fn State.save(edit self, folder: Path) {
  // A save is of the campaign that's being played, and has no worse result than the one before it.
  claim before SaveFile.store(_, _, progress) {
    progress == (old @app).campaign and (old @file).is_matched_by(progress)
  }

  @file.store(folder, @app.campaign)
}

// Saves once a change has waited for `save_delay`. If that fails, the file remembers why for the
// view's warning, and another wait begins.
fn autosave(folder: Path, edit state: State) {
  if not state.needs_saving() {
    state.waiting_since = none
    return
  }

  since = state.waiting_since else Clock.monotonic()
  state.waiting_since = since
  if is_wait_over(since) {
    state.waiting_since = none
    state.save(folder) catch _ {}
  }
}

// The view runs only for a key or a timer, and the wait has to end whichever comes.
fn is_wait_over(since: MonotonicTime) -> Bool {
  // When no keys come, this timer ends it.
  has_timer_fired = ui.every("save", save_delay)

  // A timer waits behind every key that has arrived, however slow, so there the clock ends it.
  is_overdue = Clock.monotonic() - since >= save_delay
  has_timer_fired or is_overdue
}

// Takes over the terminal, runs the view until it ends, and then puts the terminal back.
fn run_on_screen(folder: Path, edit state: State) -> ui.Ending {
  options = ui.Options { uses_mouse: false }
  (ending, received) = terminal.full_screen(time_to_stop, screen => with ScreenIo = screen.io() {
    ui.run(edit state, options, (edit draft, edit provider) => with ui.View = edit provider {
      view.show(edit draft.app, draft.file.problem())
      autosave(folder, edit draft)
    })
  })

  // If a signal stopped the program, it exits by that signal once main has returned.
  if received is some(signal) { Signals.exit_with_signal(signal) }
  ending
}

fn play(options: Options) -> ui.Ending {
  folder = save_folder(options) catch e { fail Failure.no_folder(e) }
  _lock = lock_folder(folder)
  saved = save.load(folder) catch e { fail Failure.bad_campaign(folder, e.reason) }

  var state = State { app: App.new(saved), file: SaveFile.new(saved) }
  ending = run_on_screen(folder, edit state) catch e { fail Failure.no_terminal("{e}") }
  if state.needs_saving() {
    state.save(folder) catch e { fail Failure.not_saved(e) }
  }

  ending
}

fn main() -> u8 {
  options = cli.read<Options>("take-down-the-tower") catch e { return cli.report(e) }
  ending = play(options) catch failure {
    return io.report(1, "take-down-the-tower: {failure.message()}")
  }

  match ending {
    :quit => 0
    :interrupted => 130  // as a shell reports Ctrl-C
  }
}
