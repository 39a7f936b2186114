// The event loop. It waits for saves and for deadlines at the same time.
import error
import file_watch { TreeWatch }
import io
import system
import tasks
import unix
import ./area_file
import ./checker { Checker, Notice }
import ./folder
import ./report

// How long a save has to finish before the file is read. Saves within this time are checked
// together.
const settle_time = 200ms

// When a change to a file was first noticed. Later changes don't put off reading it.
data Noticed { since: MonotonicTime, time: Moment }

type Watcher {
  top: Path,
  events: TreeWatch,
  checker: Checker,
  unread: Map<Text, Noticed> = Map(),  // oldest first
}

fn is_ignored(name: [u8], is_folder: Bool) -> Bool {
  is_folder or not area_file.is_area_name(system.decode_file_name(name))
}

// Watches until the task is canceled.
pub fn run(top: Path, wait: Duration) {
  // The watch begins before the first listing, so that no save can fall between the two.
  events = file_watch.watch_tree_filtered(top, [], is_ignored)
  started = Clock.now()
  files = folder.read_all(top, folder.area_names(top).map(name => (name, started)))
  var watcher = Watcher { top, events, checker: Checker.new(files, wait, Clock.monotonic()) }
  areas = watcher.checker.files().size.with_noun("area", "areas")
  Log.line("watching {system.unquoted_line(areas)}, and waiting {wait} for matching edits")

  while not tasks.is_canceled() { watcher.step() }

  open = watcher.checker.ledger.faults.size
  if open > 0 {
    Log.line("stopped with {system.unquoted_line(open.with_noun("fault", "faults"))} still open")
  }
}

fn Watcher.step(edit self) {
  // Deadlines are judged by a time that has come, and only after looking for a repair.
  claim before Checker.warn(_, time) {
    Watcher.check_saves returned _ and any Clock.monotonic() returned seen { seen == time }
  }

  claim if succeeds {
    after Checker.warn(_, _) returned warnings { Watcher.print(_, warnings) returned _ }
  }

  never_due = MonotonicTime.distant_future()
  warning_due = @checker.ledger.next_due() else never_due
  reading_due = if @unread.is_empty() { never_due } else { @unread.value_at(0).since + settle_time }
  now = Clock.monotonic()
  if now < min(warning_due, reading_due) {
    _ = @listen(min(warning_due, reading_due) - now)
    return
  }

  // A repair may have been saved while this process was busy or stopped. Looking for one has a
  // limit, so that a stream of saves can't hold back a warning.
  while Clock.monotonic() < now + settle_time and @listen(1ms) {}
  @check_saves()
  @print(@checker.warn(now))
}

// Waits for changes, and returns whether any came in time.
fn Watcher.listen(edit self, limit: Duration) -> Bool {
  changes = tasks.limit_waits(limit, () => @events.next_skipping(is_ignored)) else return false
  noticed = Noticed { since: Clock.monotonic(), time: Clock.now() }
  for change in changes {
    for name in @changed_files(change) { _ = @unread.get_or_insert(name, noticed) }
  }

  true
}

fn Watcher.changed_files(self, change: unix.Change) -> List<Text> {
  name = system.decode_file_name(change.name)
  is_saved = match change.kind {
    :watch_ended => fail error.other("the folder was removed or moved")
    :events_lost => return @checker.files().keys() + folder.area_names(@top)
    :closed_after_write | :moved_here | :moved_away | :removed => true
    // A new link or a change of mode has no close after it.
    :created | :metadata_changed => not folder.is_being_written(@top, name)
    :written | :unreadable => false
  }

  if is_saved and area_file.is_area_name(name) { [name] } else { [] }
}

// A file that's caught in the middle of a save would look removed or cut short, and might make a
// fault look repaired. So the others wait for it, but only once.
fn Watcher.check_saves(edit self) {
  if @unread.any((name, noticed) => is_unsettled(@top, name, noticed)) {
    until = Clock.monotonic() + settle_time
    while Clock.monotonic() < until and not tasks.is_canceled() {
      _ = @listen(until - Clock.monotonic())
    }
  }

  var ready = List<(Text, Moment)>()
  @unread.retain((name, noticed) => {
    must_wait = is_unsettled(@top, name, noticed)
    if not must_wait { ready.push((name, noticed.time)) }
    must_wait
  })

  if ready.is_empty() { return }
  readings = folder.read_all(@top, ready)
  @print(@checker.apply(readings, Clock.monotonic()))
}

fn is_unsettled(top: Path, name: Str, noticed: Noticed) -> Bool {
  Clock.monotonic() < noticed.since + settle_time and folder.may_be_mid_save(top, name)
}

fn Watcher.print(self, notices: [Notice]) {
  for notice in notices { io.write_stdout(report.text(notice, @checker.atlas)) }
}
