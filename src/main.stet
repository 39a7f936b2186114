// borders FOLDER [--wait DURATION] [--parts]
import cli
import io
import sockets
import tasks
import ./watcher

// The watcher never changes a file.
claim never uses files except [files.read]

// Watches the .area files in a folder, and warns when their borders stop meeting.
data Options {
  folder: cli.File,
  wait: Wait = 30s,  // how long a fault may last before it's warned about
  parts: Bool,       // also check that the areas in each folder NAME fill NAME.area
}

Options is cli.Cli { folder as "FOLDER", wait as "--wait DURATION" }

type Wait = Duration where it >= 0s

fn watch(options: Options) -> u8 {
  watcher.run(options.folder.path(), options.wait, options.parts) catch e {
    // A signal also makes file calls fail, which isn't worth reporting.
    if not tasks.is_canceled() { return io.report(1, "borders: {e}") }
  }

  0
}

fn main() -> u8 {
  options = cli.read<Options>("borders") catch e { return cli.report(e) }
  (exit_code, received) = sockets.until_signal([:int, :term, :hup], 2s, () => watch(options))
  if received is some(signal) { Signals.exit_with_signal(signal) }
  exit_code
}
