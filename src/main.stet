// pedigree [FILE]
//
// Draws a family chart on the terminal. It's saved in FILE as it changes.
import cli
import io
import screen_io { ScreenIo }
import terminal
import extra/term_ui as ui
import ./app { App }
import ./export
import ./storage { Failure, Store }
import ./view

// Draws a family chart, and works out how its members are related. Press ? in it for the keys.
data Options {
  file: cli.File?,  // where the chart is kept (default: family.json)
}

Options is cli.Cli { file as "FILE" }

// How long the program has to finish after a signal such as SIGTERM.
const time_to_stop = 5s
const save_interval = 250ms

type State { app: App, store: Store }

// After a failure the trainee can go on working, and the save is tried again.
fn autosave(edit state: State) {
  if state.store.holds(state.app.chart()) {
    state.app.save_failure = none
  } else if ui.every("save", save_interval) {
    state.store.save(state.app.chart()) catch failure {
      state.app.save_failure = "{failure.message}"
    }
  }
}

fn export_chart(edit current: App, stem: Str) {
  written = export.save(current.picture, stem) catch e { return current.warn("Not exported: {e}") }
  current.tell("Exported {written}.")
}

fn run(path: Path, export_stem: Str) -> ui.Ending {
  store = storage.open(path)
  var state = State { app: App.new(store.chart()), store }

  // Esc and a quick second key are two keys here, and never Alt.
  options = ui.Options { uses_mouse: false, uses_alt: false }
  (ending, received) = terminal.full_screen(time_to_stop, screen => with ScreenIo = screen.io() {
    ui.run(edit state, options, (edit draft, edit provider) => with ui.View = edit provider {
      match view.show(edit draft.app) {
        :quit => ui.quit()
        :export => export_chart(edit draft.app, export_stem)
        none => {}
      }

      autosave(edit draft)
    })
  }) catch e {
    fail Failure { message: "can't use the terminal: {e}" }
  }

  // If a signal stopped the program, it exits by that signal once main has returned.
  if received is some(signal) { Signals.exit_with_signal(signal) }

  state.store.save_at_end(state.app.chart()) catch failure {
    Console.print(storage.encode(state.app.chart()))
    fail Failure { message: "can't save the chart, so it's printed above: {failure.message}" }
  }

  ending
}

fn main() -> u8 {
  options = cli.read<Options>("pedigree") catch e { return cli.report(e) }
  path: Path = if options.file is some(file) { file.path() } else { "family.json" }
  export_stem = export.stem_for(options.file?.text() else "family.json")
  ending = run(path, export_stem) catch failure {
    return io.report(1, "pedigree: {failure.message}")
  }

  match ending {
    :quit => 0
    :interrupted => 130  // as a shell reports Ctrl-C
  }
}
