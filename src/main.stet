// take-down-the-tower [--saves FOLDER]
//
// Runs the game on the terminal until the player quits, and saves the campaign as it changes.
import cli
import io
import screen_io { ScreenIo }
import settings
import system
import terminal
import extra/term_ui as ui
import ./app { App }
import ./save { SaveFile }
import ./view

// Dismantle condemned towers, beam by beam. Press ? in the game for the keys and the rules.
data Options {
  saves: cli.File?,  // keep the campaign in this folder
}

Options is cli.Cli { saves as "--saves FOLDER" }

// Every write goes through `State.save`, so its claim covers them all.
claim never uses files except [files.read, io.make_private_folders, io.lock, State.save]

// How long the program has to finish after a signal such as SIGTERM.
const time_to_stop = 5s
const save_delay = 200ms

type Failure { message: LogLine }

// `save_due` is when the change that's waiting has to be saved.
type State { app: App, file: SaveFile, save_due: MonotonicTime? = none }
  claim @file.is_matched_by(@app.campaign)

fn save_folder(options: Options) -> Path {
  if options.saves is some(folder) { return folder.path() }
  settings.path("XDG_STATE_HOME/take-down-the-tower")
    else settings.path("HOME/.local/state/take-down-the-tower")
    else fail settings.invalid("HOME", "it isn't set, so name a folder with --saves")
}

fn State.needs_saving(self) -> Bool { @file.is_behind(@app.campaign) }

fn State.save(edit self, folder: Path) {
  // A save is of the campaign that's being played, and has no worse result than the one before it.
  claim before SaveFile.store(_, _, progress) {
    progress == (old @app).campaign and (old @file).is_matched_by(progress)
  }

  @file.store(folder, @app.campaign)
}

// Play goes on after a failure, with a warning, and the save is tried again.
fn autosave(folder: Path, edit state: State) {
  if not state.needs_saving() {
    state.save_due = none
    return
  }

  // The timer waits for all the keys that have arrived, however slow they are, so read the clock
  // too.
  now = Clock.monotonic()
  due = state.save_due else (now + save_delay)
  state.save_due = due
  if ui.every("save", save_delay) or now >= due {
    state.save_due = none
    state.save(folder) catch _ {}  // The file remembers why.
  }
}

// Takes over the terminal, runs the view until it ends, and then puts the terminal back.
fn run_on_screen(folder: Path, edit state: State) -> ui.Ending {
  options = ui.Options { uses_mouse: false }
  (ending, received) = terminal.full_screen(time_to_stop, screen => with ScreenIo = screen.io() {
    ui.run(edit state, options, (edit draft, edit provider) => with ui.View = edit provider {
      view.show(edit draft.app, draft.file.problem())
      autosave(folder, edit draft)
    })
  })

  // If a signal stopped the program, it exits by that signal once main has returned.
  if received is some(signal) { Signals.exit_with_signal(signal) }
  ending
}

fn play(options: Options) -> ui.Ending {
  folder = save_folder(options) catch e { fail Failure { message: "{e}" } }
  io.make_private_folders(folder) catch e { fail Failure { message: "can't keep a campaign: {e}" } }

  // Two games on one campaign would each overwrite the other's progress.
  _lock = io.lock("{folder}/", 0s) catch e {
    if e.reason is :busy {
      fail Failure { message: "another game has this campaign open" }
    }

    fail Failure { message: "can't keep a campaign: {e}" }
  }

  saved = save.load(folder) catch e {
    reason: LogLine = match e {
      io.Error(problem) => "{problem}"
      save.Unusable(problem) => "{system.unquoted_line(problem.reason)}"
    }

    fail Failure {
      message: "can't load campaign.json in {folder.display()}, so it's left as it is: {reason}",
    }
  }

  var state = State { app: App.new(saved), file: SaveFile.new(saved) }
  ending = run_on_screen(folder, edit state) catch e {
    fail Failure { message: "can't use the terminal: {e}" }
  }

  if state.needs_saving() {
    state.save(folder) catch e {
      fail Failure { message: "your last moves weren't saved: {e}" }
    }
  }

  ending
}

fn main() -> u8 {
  options = cli.read<Options>("take-down-the-tower") catch e { return cli.report(e) }
  ending = play(options) catch failure {
    return io.report(1, "take-down-the-tower: {failure.message}")
  }

  match ending {
    :quit => 0
    :interrupted => 130  // as a shell reports Ctrl-C
  }
}
