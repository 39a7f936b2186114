// borders FOLDER [--wait DURATION] [--parts] [--todo FILE]
import cli
import io
import sockets
import tasks
import ./todo
import ./watcher

// The watcher changes no file but the to-do file.
claim never uses files except [files.read, todo.Todo.save]

// Watches the .area files in a folder, and warns when their borders stop meeting.
data Options {
  folder: cli.File,
  wait: Wait = 30s,  // how long a fault may last before it's warned about
  parts: Bool,       // also check that the areas in each folder NAME fill NAME.area
  todo: cli.File?,   // keep the warnings of the faults that aren't yet repaired in FILE
}

Options is cli.Cli {
  folder as "FOLDER", wait as "--wait DURATION", todo as "--todo FILE"
}

type Wait = Duration where it >= 0s

fn watch(options: Options) -> u8 {
  watcher.run(options.folder.path(), options.wait, options.parts, options.todo?.path()) catch e {
    // A signal also makes file calls fail, which isn't worth reporting.
    if not tasks.is_canceled() { return io.report(1, "borders: {e}") }
  }

  0
}

fn main() -> u8 {
  options = cli.read<Options>("borders") catch e { return cli.report(e) }

  // Printing that's stuck gives up within 7 s of a signal, and the to-do file is then put right.
  grace = if options.todo is none { 2s } else { 10s }
  (exit_code, received) = sockets.until_signal([:int, :term, :hup], grace, () => watch(options))
  if received is some(signal) { Signals.exit_with_signal(signal) }
  exit_code
}
