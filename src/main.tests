// These tests run the real main on a simulated machine. Time is simulated, so waiting takes no
// time.
import json
import random
import sim
import tasks
import extra/tui
import server/scenarios {
  HostProcess, becomes_true, read_file, run_command, start_command, write_file,
}
import ./campaign { Campaign }
import ./play/player { escape, slow_wreck }
import ./play/screen { Screen }

const save_file = "saves/campaign.json"

// Only the cells that change are sent, so the output has to be played on a terminal.
fn screen(game: HostProcess) -> Screen {
  var pane = tui.Pane.new(80, 24, 0)
  _ = pane.push(game.terminal_output().bytes)
  Screen { text: pane.frame(0).text() }
}

// Types the keys, and waits for the screen to show the text.
fn press(game: HostProcess, keys: Str, expected: Str) {
  game.type_text(keys)
  expect becomes_true(2s, () => screen(game).shows(expected))
}

fn launch() -> HostProcess { start_command("--saves saves", has_terminal: true) }

fn start() -> HostProcess {
  game = launch()
  press(game, "", "TAKE DOWN THE TOWER")
  game
}

test "however the game ends, the terminal is put back and the job is kept" with scenarios {
  (keys, code) = each(("q", 0), ("\x03", 130), ("", 143))
  scenarios.run(main, autostart: false, () => {
    first = start()
    press(first, "\rcx\r", "Day 2, 8 left")
    if keys.is_empty() { first.signal(:term) } else { first.type_text(keys) }
    expect first.wait_for_exit(2s) == code and first.terminal_output().contains("\x1b[?1049l")

    second = start()
    press(second, "\r", "Day 2, 8 left")
    press(second, "u", "Day 1, 9 left")
  })
}

test "a win survives a kill" with scenarios {
  scenarios.run(main, autostart: false, () => {
    first = start()
    press(first, "\r" + "f".repeat(20), "The site is clear")
    _ = tasks.sleep(save_delay * 2)
    first.signal(:kill)
    _ = first.wait_for_exit(2s)
    press(start(), "", "The Dovecote ★★☆")
  })
}

test "the foreman's moves are still his after a quit" with scenarios {
  scenarios.run(main, autostart: false, () => {
    first = start()
    press(first, "\r" + "f".repeat(15), "The foreman made 15 moves.")
    account = screen(first)
    expect account.shows_all(["Profit 49", "clear ★★☆"])
    expect account.shows("His help cost a star.")
    first.type_text("q")
    expect first.wait_for_exit(2s) == 0

    second = start()
    expect screen(second).shows("2 of 24 stars")
    press(second, "k\r", "The foreman made 15 moves.")
    expect screen(second) == account
  })
}

// From the board, this works the Dovecote's first day, with #9, #8, #7 and #6 on order.
const first_day = "\rccx{"\t".repeat(8)}x{"\t".repeat(8)}x{"\t".repeat(8)}x\r"

test "quitting forgets what could be redone" with scenarios {
  scenarios.run(main, autostart: false, () => {
    first = start()
    press(first, first_day, "Day 2, 5 left")
    first.type_text("uq")
    expect first.wait_for_exit(2s) == 0

    second = start()
    press(second, "\rU", "There's nothing to redo.")
    expect screen(second).shows_all(["Day 1, 9 left", "Purse 32"])
    press(second, "\r", "Day 2, 5 left")
  })
}

test "Alt with a key leaves the job open, with its redo, and Esc alone goes to the board"
    with scenarios {
  scenarios.run(main, autostart: false, () => {
    game = start()
    press(game, first_day + "u", "Undone")
    undone = screen(game)
    expect undone.shows_all(["Day 1, 9 left", "Purse 32"])
    for key in ["\r", "b", "c", "q"] {
      game.type_text(escape + key)
      _ = tasks.sleep(100ms)
      expect screen(game) == undone
    }

    press(game, "U", "Purse 47")
    press(game, escape, "TAKE DOWN THE TOWER")
  })
}

test "a collapse that levels the tower can be undone after a quit" with scenarios {
  scenarios.run(main, autostart: false, () => {
    first = start()
    press(first, "\rc\tx\tx\r", "WHAT FAILED FIRST")
    first.type_text("q")
    expect first.wait_for_exit(2s) == 0

    second = start()
    press(second, "\r", "you've lost money")
    press(second, "ru", "Day 1, 9 left")
  })
}

// Types the keys, and returns whether anything was drawn. That's much quicker than reading the
// screen.
fn redraws(game: HostProcess, keys: Str) -> Bool {
  drawn = game.terminal_output().size
  game.type_text(keys)
  _ = tasks.sleep(100ms)
  game.terminal_output().size > drawn
}

test "Alt with any letter or Enter does nothing on any screen, and the next key works"
    with scenarios {
  (keys, words) = each(
    ("", "Contracts"),
    ("?", "the keys"),
    ("\rcx", "carpenter on it"),
    ("\rcR", "Start this job again?"),
    ("\r" + "\r".repeat(8) + "F", "Go back there?"),
    ("\rc\tx\r ", "Space play"),
    ("\r" + "f".repeat(15), "The site is clear"),
    ("\r" + "f".repeat(15) + "\r\rc\t\tp", "Place 1 of 2"),
  )
  scenarios.run(main, autostart: false, () => {
    game = start()
    press(game, keys, words)
    _ = tasks.sleep(1s)
    (shown, saved) = (screen(game), saved_text())
    letters = "abcdefghijklmnopqrstuvwxyz"
    for key in "{letters}{letters.upper_ascii()}é\r".chars {
      expect not redraws(game, "{escape}{key}")
      expect redraws(game, "?") and redraws(game, if words == "the keys" { "??" } else { escape })
    }

    expect screen(game) == shown and saved_text() == saved
  })
}

test "Esc goes back a screen each time, however soon it's pressed again" with scenarios {
  gap = each(0ms, 33ms, 100ms)
  scenarios.run(main, autostart: false, () => {
    game = start()
    press(game, "\rcx\rR?", "the keys")
    for (presses, words) in [(2, "Day 2, 8 left"), (4, "TAKE DOWN THE TOWER")] {
      for _ in 0..presses {
        game.type_text(escape)
        _ = tasks.sleep(gap)
      }

      _ = tasks.sleep(1s)
      expect screen(game).shows(words) and not screen(game).shows("again?")
    }
  })
}

test "a wreck counts however the game ends, and its account can still be opened" with scenarios {
  (keys, code) = each(("q", 0), ("\x03", 130), ("\r", 137), ("", 143), ("\rR", 129))
  scenarios.run(main, autostart: false, () => {
    first = start()
    press(first, "\r{slow_wreck}", "Day 2 WHAT FAILED FIRST")
    first.type_text(keys)
    _ = tasks.sleep(1s)
    match code {
      129 => first.signal(:hup)
      137 => first.signal(:kill)
      143 => first.signal(:term)
      else => {}
    }

    expect first.wait_for_exit(2s) == code

    second = start()
    expect screen(second).shows_all(["1 of 24 stars", "▶ The Rotten"])
    press(second, "k\r", "Profit 6")

    // It has counted, so undoing it now takes nothing away.
    press(second, "rru", "Day 1, 9 left")
    second.type_text("q")
    expect second.wait_for_exit(2s) == 0
    third = screen(start())
    expect third.shows_all(["1 of 24 stars", "Your best made 6"])
  })
}

test "a wreck that was saved and then undone is on no later game's record" with scenarios {
  is_killed = each(true, false)
  scenarios.run(main, autostart: false, () => {
    first = start()
    press(first, "\r{slow_wreck}\r", "The site is clear")
    _ = tasks.sleep(1s)
    press(first, "u", "Undone")
    if is_killed {
      _ = tasks.sleep(1s)
      first.signal(:kill)
    } else {
      first.type_text("q")
    }

    expect first.wait_for_exit(2s) == if is_killed { 137 } else { 0 }
    board = screen(start())
    expect board.shows("0 of 24 stars") and not board.shows("Your best made")
  })
}

test "a second game can't open the same campaign" with scenarios {
  scenarios.run(main, autostart: false, () => {
    first = start()
    second = launch()
    expect second.wait_for_exit(2s) == 1
    expect (second.terminal_output() + second.stderr()).contains("another game has this campaign")
    press(first, "\rc", "You hired a carpenter")
  })
}

test "the campaign is kept with --saves, or else under XDG_STATE_HOME, and nowhere else"
    with scenarios {
  (option, folder) = each(("", "/state/take-down-the-tower"), ("--saves /named", "/named"))
  scenarios.run(main, autostart: false, () => {
    host = scenarios.main_host()
    host.run_function(() => {
      io.make_folders("/state")
      io.make_folders("/player")
    })

    game = start_command("XDG_STATE_HOME=/state HOME=/player {option}", has_terminal: true)
    press(game, "", "TAKE DOWN THE TOWER")
    game.type_text("\rcq")
    expect game.wait_for_exit(2s) == 0
    expect (read_file("{folder}/campaign.json") else "").contains(one_hired)
    host.run_function(() => {
      expect io.list_names("/player").is_empty()
      expect io.list_names("/state").is_empty() == not option.is_empty()
    })
  })
}

test "with no folder for the campaign, the game asks for one" with scenarios {
  scenarios.run(main, autostart: false, () => {
    result = run_command("")
    expect result.exit_code == 1 and result.stderr.contains("name a folder with --saves")
  })
}

const changed = "the campaign has changed on disk"
const one_hired = `[{"hire":"carpenter"}]`
const two_hired = `[{"hire":"carpenter"},{"hire":"carpenter"}]`
const three_stars = `{"best":[["dovecote",{"stars":3,"profit":49}]]}`

fn saved_text() -> Text { read_file(save_file) else "" }

fn delete_save() {
  scenarios.main_host().run_function(() => io.remove(save_file))
}

// Returns a game that has hired a carpenter in the Dovecote, and saved that.
fn start_and_hire() -> HostProcess {
  game = start()
  press(game, "\rc", "You hired a carpenter")
  expect becomes_true(1s, () => saved_text().contains(one_hired))
  _ = tasks.sleep(1s)
  game
}

test "the stars that a second game earns in a copy of the saves folder are kept" with scenarios {
  scenarios.run(main, autostart: false, () => {
    first = start_and_hire()
    copied = saved_text()
    scenarios.main_host().run_function(() => io.rename("saves", "aside"))
    write_file(save_file, copied)

    second = start()
    press(second, "\r" + "f".repeat(20), "The site is clear")
    second.type_text("q")
    expect second.wait_for_exit(2s) == 0

    press(first, "c", "NOT SAVED: {changed}")
    first.type_text("q")
    expect first.wait_for_exit(2s) == 1
    expect (first.terminal_output() + first.stderr()).contains("weren't saved: {changed}")
    expect screen(start()).shows("2 of 24 stars")
  })
}

test "a restored backup is left alone, and saving goes on once it's gone" with scenarios {
  scenarios.run(main, autostart: false, () => {
    game = start_and_hire()
    copied = saved_text()
    write_file(save_file, three_stars)
    press(game, "c", "NOT SAVED: {changed}")
    press(game, "\t", "#1 timber post")
    _ = tasks.sleep(2s)
    expect saved_text() == three_stars and screen(game).shows("NOT SAVED")

    write_file(save_file, copied)
    expect becomes_true(2s, () => not screen(game).shows("NOT SAVED"))
    expect saved_text().contains(two_hired)

    delete_save()
    press(game, "C", "You sent a carpenter home")
    _ = tasks.sleep(save_delay * 2)
    expect saved_text().contains("dismiss") and not screen(game).shows("NOT SAVED")
  })
}

// What can happen while a game is open. `restore` puts back one of the game's own saves, which may
// be its last, and `bad_disk` makes two moves while the disk is failing.
type Mishap = move | restore | replace | delete | bad_disk

table Stranger  | contents: Str {
  better        | three_stars
  new           | "\{}"
  empty         | ""
  damaged       | "shopping list"
  later_version | `{"from_a_later_version":1}`
}

fn saved_moves() -> Size {
  json.decode_saved<Campaign>(saved_text()).moves_in(:dovecote).size
}

test "whatever is done to its file, a game saves over its own last save and nothing else"
    with scenarios {
  var rng = random.new(u64(each(0..4)))
  (last_key, usual_code) = each(("q", 0), ("\x03", 130))
  scenarios.run(main, autostart: false, () => {
    game = start_and_hire()
    var saves: List<Text> = [saved_text()], other: Text? = none
    var moves = 1, moves_saved = 1
    for _ in 0..40 {
      match Mishap.all[rng.below(Mishap.all.size)] {
        :move => {
          game.type_text("x")
          moves += 1
        }
        :restore => {
          backup = saves[saves.size - 1 - rng.below(min(saves.size, 3))]
          write_file(save_file, backup)
          other = if backup == saves.last() { none } else { backup }
        }
        :replace => {
          stranger = Stranger.all[rng.below(Stranger.all.size)]
          write_file(save_file, stranger.contents)
          other = stranger.contents
        }
        :delete => {
          delete_save()
          other = none
        }
        :bad_disk => {
          scenarios.set_disk_fault(:error_after(rng.below(4)), optional: true)
          for _ in 0..2 {
            game.type_text("x")
            moves += 1
            _ = tasks.sleep(save_delay * 2)
          }

          scenarios.set_disk_fault(:ok)
        }
      }

      _ = tasks.sleep(save_delay * 2)
      if other is some(contents) {
        expect read_file(save_file) == contents
      } else if moves > moves_saved {
        expect saved_moves() == moves
        saves.push(saved_text())
        moves_saved = moves
      }

      title = screen(game).text.lines()[0]
      expect if moves > moves_saved { title.contains(changed) } else { not title.contains("SAVED") }
    }

    game.type_text(last_key)
    expect game.wait_for_exit(2s) == if moves > moves_saved { 1 } else { usual_code }
    if other is some(contents) { expect read_file(save_file) == contents }
  })
}

test "a backup that's restored while a save waits for a slow disk is kept" with scenarios {
  tenths = each(0..12)
  scenarios.run(main, autostart: false, () => {
    game = start_and_hire()
    scenarios.set_disk_fault(:slow(500ms), optional: true)
    game.type_text("c")
    _ = tasks.sleep(50ms + 100ms * tenths)
    write_file(save_file, three_stars)
    game.type_text("xq")
    expect game.wait_for_exit(1m) == 1 and saved_text() == three_stars
  })
}

// How many operations `io.update` makes after its last look at the file, ending with the rename.
const last_instant = 5

test "a backup that's restored during a save is kept, unless it comes at the last instant"
    with scenarios {
  scenarios.run(main, autostart: false, () => {
    var losses = 0
    for operation in 1..=60 {
      game = start_and_hire()
      (_, restore) = sim.pause_at_file_operation(
        operation,
        1m,
        () => {
          game.type_text("cq")
          game.wait_for_exit(1m)
        },
        _ => write_file(save_file, three_stars),
      )

      if restore is none {
        expect operation > 1 and losses <= last_instant
        return
      }

      if saved_text() != three_stars { losses += 1 }
      delete_save()
    }

    panic("a save has fewer operations than that")
  })
}

test "a save that a signal cuts short isn't taken for a change on disk" with scenarios {
  operation = each(1..=20)
  scenarios.run(main, autostart: false, () => {
    game = start_and_hire()
    (code, signaled) = sim.pause_at_file_operation(
      operation,
      1m,
      () => {
        game.type_text("c")
        game.wait_for_exit(10s)
      },
      _ => game.signal(:term),
    )

    if operation == 20 { expect signaled is none }  // So no operation was left out.
    expect code == signaled.map(_ => 143) and saved_text().contains(two_hired)
    expect not (game.terminal_output() + game.stderr()).contains(changed)
  })
}

test "a damaged campaign is refused and left alone" with scenarios {
  damaged = each(
    "",
    "shopping list",
    `{"best":[["dovecote",{"stars":4,"profit":0}]]}`,
    `{"unfinished":[["dovecote",[{"order":[99,"mason"]}]]]}`,
    `{"by_foreman":[["dovecote",[0]]]}`,
    `{"unfinished":[["dovecote",["end_day","end_day"]]],"by_foreman":[["dovecote",[2]]]}`,
    `{"unfinished":[["dovecote",["end_day","end_day"]]],"by_foreman":[["dovecote",[1,1]]]}`,
    `{"unfinished":[["dovecote",["end_day","end_day"]]],"by_foreman":[["dovecote",[-1]]]}`,
    `{"from_a_later_version":1}`,
  )
  scenarios.run(main, autostart: false, () => {
    write_file(save_file, damaged)
    result = run_command("--saves saves")
    expect result.exit_code == 1 and result.stderr.contains("left as it is")
    expect read_file(save_file) == damaged
  })
}

test "a full disk is shown, and the save is made once there's room" with scenarios {
  scenarios.run(main, autostart: false, () => {
    game = start()
    scenarios.main_host().edit_disk(disk => disk.free_bytes = 0)
    press(game, "\rc", "NOT SAVED")
    scenarios.main_host().edit_disk(disk => disk.free_bytes = 1 << 20)
    expect becomes_true(2s, () => not screen(game).shows("NOT SAVED"))
    expect (read_file(save_file) else "").contains("carpenter")

    scenarios.main_host().edit_disk(disk => disk.free_bytes = 0)
    game.type_text("xq")
    expect game.wait_for_exit(2s) == 1
  })
}

test "the warning of a failed save gives the reason, and the message on quitting names the file"
    with scenarios {
  scenarios.run(main, autostart: false, () => {
    game = start()
    scenarios.main_host().edit_disk(disk => disk.free_bytes = 0)
    press(game, "\rc", "NOT SAVED: the disk is full")
    game.type_text("q")
    expect game.wait_for_exit(2s) == 1
    expect (game.terminal_output() + game.stderr()).contains(
      `your last moves weren't saved: "saves/campaign.json": the disk is full`
    )
  })
}

test "a failed save is tried again, even if the move has been undone since" with scenarios {
  fault = each(scenarios.DiskFault.full, :error, :error_after(1))
  scenarios.run(main, autostart: false, () => {
    game = start()
    scenarios.set_disk_fault(fault)
    press(game, "\rc", "NOT SAVED")
    press(game, "u", "Undone")
    scenarios.set_disk_fault(:ok)
    expect becomes_true(2s, () => not screen(game).shows("NOT SAVED"))
    expect not (read_file(save_file) else "").contains("carpenter")
  })
}

test "the last move is kept if the terminal goes away" with scenarios {
  hangs_up = each(true, false)
  scenarios.run(main, autostart: false, () => {
    first = start()
    first.type_text("\rc")
    _ = tasks.sleep(save_delay / 10)
    if hangs_up { first.signal(:hup) } else { first.close_input() }
    expect first.wait_for_exit(2s) == if hangs_up { 129 } else { 130 }
    expect (read_file(save_file) else "").contains("carpenter")
  })
}

test "whatever fails during a save, the campaign is the old one or the new one" with scenarios {
  scenarios.run(main, autostart: false, () => {
    first = start()
    press(first, "\r" + "f".repeat(20) + "\r\rc", "You hired a carpenter")
    first.type_text("q")
    expect first.wait_for_exit(2s) == 0
    before = read_file(save_file) else panic("it has been saved")

    var code: Int? = none
    simulate(() => {
      second = launch()
      second.type_text("\r\rq")
      code = second.wait_for_exit(1m)
    })

    scenarios.power_loss()
    after = before.replace(`[{"hire":"carpenter"}]`, `[{"hire":"carpenter"},"end_day"]`)
    expect after != before
    expect read_file(save_file) == after or (code != 0 and read_file(save_file) == before)
    press(start(), "", "The Dovecote ★★☆")
  })
}

test "it says so if there's no terminal" with scenarios {
  scenarios.run(main, autostart: false, () => {
    result = run_command("--saves saves")
    expect result.exit_code == 1 and result.stderr.contains("can't use the terminal")
  })
}

const kept_save: [u8] = embed "kept_saves/2027-01.json"

test "a kept save opens on its job, whose collapse can be replayed and undone" with scenarios {
  scenarios.run(main, autostart: false, () => {
    write_file(save_file, kept_save)
    game = start()
    press(game, "\r", "Purse 62")
    press(game, "r", "#2 cracked stone post tears apart")
    press(game, "l", "is no longer held down. It is lost to the sky.")
    press(game, "u", "Day 1, 14 left")
  })
}

// The game wrote this while the foreman's help was free, after f was pressed 15 times in the
// Dovecote and 7 times in the Watchpost.
const free_help_save: [u8] = embed "kept_saves/2027-01-free-help.json"

test "moves that were saved while the foreman's help was free are the player's" with scenarios {
  scenarios.run(main, autostart: false, () => {
    write_file(save_file, free_help_save)
    game = start()
    expect screen(game).shows("3 of 24 stars")
    press(game, "k\r", "The site is clear ★★★")
    press(game, "\r\r", "#6 timber beam")

    // Six pieces are standing, and a prop, so six Tabs go back by one.
    back = "\t".repeat(6)
    press(game, "x{back}x{back}x{back}x\r", "Day 3, 2 left")
    press(game, "Cx\tx\t\r", "The site is clear ★★★")
    expect screen(game).shows("Profit 52")
  })
}
