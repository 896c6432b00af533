// Sends each key to the screen that's showing, and draws that screen.
import extra/term_ui as ui
import extra/tui { Frame, Key }
import ./account_view
import ./app { App, open_id }
import ./board_view
import ./campaign
import ./desk_view
import ./help
import ./layout
import ./palette
import ./replay
import ./save
import ./towers { Id }

pub fn show(edit app: App, save_problem: save.Problem?) {
  claim app.campaign.keeps_bests_of((old app).campaign)

  ui.with_size((columns, rows) => {
    // A game that can't be seen takes no moves.
    has_room = columns >= layout.min_columns and rows >= layout.min_rows
    ui.intercept_keys(event => {
      :key(key, :plain) = event else return false
      if key == :char('q') { ui.quit() } else if has_room { press(edit app, key) }
      true
    })

    if has_room and (app.desk?.is_animating() else false) and ui.every("replay", replay.tick) {
      app.change_desk((edit desk) => desk.change_replay((edit it, steps) => it.advance(steps)))
    }

    ui.canvas((edit frame) => {
      palette.clear(edit frame)
      if has_room { draw(edit frame, app) } else { ask_for_room(edit frame) }
      if save_problem is some(problem) {
        frame.put(0, 0, " NOT SAVED: {problem.reason()} ", palette.reversed(palette.warning))
      }
    })
  })
}

fn press(edit app: App, key: Key) {
  claim app.campaign.keeps_progress_of(
    (old app).campaign,
    open_id((old app).chosen, (old app).desk),
  )

  // Only undoing, going back and starting again take any move from any job, finished or not.
  claim undoes(old app, key) or confirms_restart(old app, key) or every id: Id {
    (old app).campaign.moves_in(id).is_prefix_of(app.campaign.moves_in(id))
  }

  // Unless a key leaves the job or finishes it safely, it changes no result. So a wreck that's
  // undone first leaves no trace.
  claim if app.desk is some(open)
      and not open.job.site.is_finished_safely()
      and not confirms_restart(old app, key) {
    identical(app.campaign.best, (old app).campaign.best)
  }

  // A job that's left, for the board or a new start, counts if it's finished, and only then.
  claim if (old app).desk is some(left) and (app.desk is none or confirms_restart(old app, key)) {
    if left.job.site.is_finished() {
      app.campaign.has_matched((old app).chosen, campaign.outcome(left.contract, left.job))
    } else {
      identical(app.campaign.best, (old app).campaign.best)
    }
  }

  // Three stars are only ever recorded for a job that has no move of the foreman's in it.
  claim every id: Id {
    if app.campaign.gained_third_star((old app).campaign, id) {
      if confirms_restart(old app, key) {
        (old app).campaign.by_foreman_in(id).is_empty()
      } else {
        app.campaign.by_foreman_in(id).is_empty()
      }
    }
  }

  if app.help is some(page) {
    app.help = if key is :escape { none } else { page.next() }
    return
  }

  if key == :char('?') {
    app.help = :keys
    return
  }

  desk = app.desk else return board_view.press(edit app, key)
  match desk.mode {
    :confirming_restart if key == :char('y') => app.restart_job()
    :ordering if desk.shows_account() => account_view.press(edit app, key)
    :ordering if key is :escape => app.close_job()
    else => app.change_desk((edit it) => desk_view.press(edit it, key))
  }
}

spec fn undoes(app: App, key: Key) -> Bool {
  app.help is none and app.desk is some(open) and desk_view.takes_back(open, key)
}

spec fn confirms_restart(app: App, key: Key) -> Bool {
  app.help is none
    and app.desk is some(open)
    and open.mode is :confirming_restart
    and key == :char('y')
}

fn ask_for_room(edit frame: Frame) {
  request =
    "Please make the terminal at least {layout.min_columns} by {layout.min_rows}, or press q."
  _ = layout.paragraph(edit frame, (0, 0), frame.columns, request, palette.plain)
}

fn draw(edit frame: Frame, app: App) {
  if app.help is some(page) { return help.draw(edit frame, page) }
  match app.desk {
    none => board_view.draw(edit frame, app)
    some(desk) if desk.shows_account() => account_view.draw(edit frame, desk)
    some(desk) => desk_view.draw(edit frame, desk)
  }
}
