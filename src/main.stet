// orchids FOLDER
//
// A crossing table for an orchid collector, on the whole terminal.
import cli
import io
import screen_io { ScreenIo }
import system
import terminal
import time { Date }
import zone
import extra/term_ui as ui
import ./screen/app { App }
import ./screen/keyboard
import ./screen/view
import ./studbook { Studbook }

// Shows which orchid crosses are practical. The records are kept in FOLDER, which is made if it's
// missing.
data Options {
  folder: cli.File,
  today: Date?,  // work as if it were this day, such as 2027-01-08
}

Options is cli.Cli { folder as "FOLDER", today as "--today DATE" }

// Nothing is written until the records have been read, and only a checked change replaces them.
claim before run_on_screen(_, _, _) { Studbook.open returned _ }
claim never uses io.save except [Studbook.open, run_on_screen]
claim never uses files except [files.read, io.make_folders, io.lock, studbook.write]
claim never uses studbook.write except [studbook.save, studbook.write_export]
claim never uses studbook.write_export except [studbook.write_all]
claim never uses studbook.save except [Studbook.adopt]

// How long the program has to finish after a signal such as SIGTERM.
const time_to_stop = 5s

type Failure { message: LogLine }

fn today(local: zone.Zone, fixed_day: Date?) -> Date {
  fixed_day else local.to_local(Clock.now()).date
}

fn run_view(edit app: App, local: zone.Zone, fixed_day: Date?) -> ui.Ending {
  ui.run(edit app, keyboard.options, (edit draft, edit provider) => with ui.View = edit provider {
    // Pollen goes on aging while the program is left open.
    _ = ui.every("new day", 1m)
    draft.today = today(local, fixed_day)
    view.show(edit draft)
  })
}

fn run_on_screen(take book: Studbook, local: zone.Zone, fixed_day: Date?) -> ui.Ending {
  var app = App { book, today: today(local, fixed_day) }
  (ending, received) = terminal.full_screen(time_to_stop, screen => with ScreenIo = screen.io() {
    with ScreenIo = keyboard.AltEscape {} { run_view(edit app, local, fixed_day) }
  })

  // If a signal stopped the program, it exits by that signal once main has returned.
  if received is some(signal) { Signals.exit_with_signal(signal) }
  ending
}

fn run(folder: Path, fixed_day: Date?) -> ui.Ending {
  local = zone.local(system.time_zone()) catch e {
    fail Failure { message: "can't tell today's date: {e}" }
  }

  io.make_folders(folder) catch e { fail Failure { message: "can't make the folder: {e}" } }
  _lock = io.lock("{folder}/", 0s) catch e {
    if e.reason is :busy {
      fail Failure { message: "this collection is already open elsewhere" }
    }

    fail Failure { message: "can't lock the folder: {e}" }
  }

  book = Studbook.open(folder, today(local, fixed_day)) catch e {
    reason: Text = "{e}"
    fail Failure { message: "can't read collection.json: {system.unquoted_line(reason)}" }
  }

  run_on_screen(book, local, fixed_day) catch e {
    fail Failure { message: "can't use the terminal: {e}" }
  }
}

fn main() -> u8 {
  options = cli.read<Options>("orchids") catch e { return cli.report(e) }
  ending = run(options.folder.path(), options.today) catch failure {
    return io.report(1, "orchids: {failure.message}")
  }

  match ending {
    :quit => 0
    :interrupted => 130  // as a shell reports Ctrl-C
  }
}
