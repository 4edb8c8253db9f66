// addressform [FOLDER] [--home COUNTRY]
//
// Shows the contact form on the terminal until the clerk quits.
import cli
import io
import screen_io { ScreenIo }
import system
import terminal
import extra/term_ui as ui
import ./app { App }
import ./book { Book }
import ./store { Store }
import ./view

// Sorts pasted addresses into contacts, and keeps them in FOLDER (./address-book unless it's
// given).
data Options {
  folder: cli.File?,
  home: Text?,  // the country that you send mail from, which is then left off labels
}

Options is cli.Cli { folder as "FOLDER", home as "--home COUNTRY" }

// Merges, corrections, removals and undos are only made by the view, which claims that each one is
// confirmed.
claim never uses Book.merge except [view.show]
claim never uses Book.correct except [view.show]
claim never uses Book.remove except [view.show]
claim never uses Book.undo except [view.show]

// Contacts are only added by the view, which claims that each one's country is checked.
claim never uses Book.add except [view.show]

// Labels are only written by the function that claims what's on them.
claim never uses Store.write_label except [App.write_label]

// How long the program has to finish after a signal such as SIGTERM.
const time_to_stop = 5s

// Takes over the terminal, runs the view until it ends, and then puts the terminal back.
fn run_on_screen(edit app: App) -> ui.Ending {
  (ending, received) = terminal.full_screen(time_to_stop, screen => with ScreenIo = screen.io() {
    ui.run(edit app, (edit draft, edit provider) => with ui.View = edit provider {
      view.show(edit draft)
    })
  })

  // If a signal stopped the program, it exits by that signal once main has returned.
  if received is some(signal) { Signals.exit_with_signal(signal) }
  ending
}

fn main() -> u8 {
  options = cli.read<Options>("addressform") catch e { return cli.report(e) }
  var app = App.start(options.folder?.path() else "address-book", options.home) catch e {
    return io.report(2, "addressform: {system.unquoted_line(e.message)}")
  }

  ending = run_on_screen(edit app) catch e {
    return io.report(1, "addressform: can't use the terminal: {e}")
  }

  match ending {
    :quit => 0
    :interrupted => 130  // as a shell reports Ctrl-C
  }
}
