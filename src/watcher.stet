// The event loop. It waits for saves and for deadlines at the same time.
import error
import file_watch { TreeWatch }
import io
import system
import tasks
import unix
import ./area_file
import ./census { Census }
import ./checker { Notice }
import ./folder { Folder, Saved }
import ./renamings { Renamings }
import ./report

// How long a save has to finish before the file is read. Saves within this time are checked
// together.
const settle_time = 200ms

// A file that's been written to and not closed is taken for finished once it's been still this
// long.
const stall_time = 10s

// Linux doesn't report every save, such as one through a link in another folder. So the files are
// also looked over this often, and before each warning.
const survey_interval = 10s

// The last thing that's known to have happened to a file.
type Progress = finished | written(MonotonicTime) | removed(MonotonicTime)

// A file that has changed since it was read. Later changes don't move `since`.
data Noticed { since: MonotonicTime, time: Moment, progress: Progress = :finished }

fn Noticed.now() -> Noticed { Noticed { since: Clock.monotonic(), time: Clock.now() } }

type Watcher {
  folder: Folder,
  events: TreeWatch,
  census: Census,
  unread: Map<Text, Noticed> = Map(),      // oldest first
  renamings: Renamings = Renamings.new(),  // among the unread
  survey_due: MonotonicTime,
}

fn is_ignored(name: [u8], is_folder: Bool) -> Bool {
  is_folder or not area_file.is_area_name(system.decode_file_name(name))
}

// Watches until the task is canceled.
pub fn run(top: Path, wait: Duration) {
  // The watch begins before the first listing, so that no save can fall between the two.
  events = file_watch.watch_tree_filtered(top, [], is_ignored)
  var folder = Folder.new(top)
  files = folder.read_all(Clock.now())
  census = Census.new(files, wait, Clock.monotonic())
  var watcher = Watcher { folder, events, census, survey_due: Clock.monotonic() + survey_interval }
  areas = watcher.census.files().size.with_noun("area", "areas")
  Log.line("watching {system.unquoted_line(areas)}, and waiting {wait} for matching edits")

  while not tasks.is_canceled() { watcher.step() }

  open = watcher.census.fault_count()
  if open > 0 {
    Log.line("stopped with {system.unquoted_line(open.with_noun("fault", "faults"))} still open")
  }
}

fn Watcher.step(edit self) {
  // Deadlines are judged by a time that has come.
  claim before Census.warn(_, time) {
    any Clock.monotonic() returned seen { seen == time }
  }

  // First the files themselves are looked over for a repair, and the saves are checked.
  claim before Census.warn(_, _) {
    Folder.changed_names returned _
      and after Folder.changed_names(_) returned _ { Watcher.check_saves returned _ }
  }

  claim if succeeds {
    after Census.warn(_, _) returned warnings { Watcher.print(_, warnings) returned _ }
  }

  never_due = MonotonicTime.distant_future()
  warning_due = @census.next_due() else never_due
  reading_due = if @unread.is_empty() { never_due } else { @unread.value_at(0).since + settle_time }
  next_due = min(@survey_due, min(warning_due, reading_due))
  now = Clock.monotonic()
  if now < next_due {
    _ = @listen(next_due - now)
    return
  }

  // Catching up has a limit, so that a stream of saves can't hold back a warning.
  while Clock.monotonic() < now + settle_time and @listen(1ms) {}

  // A repair may have been saved in time, and its event be still on its way or lost.
  if min(@survey_due, warning_due) <= now { @survey() }
  @check_saves()
  if warning_due <= now { @print(@census.warn(now)) }
}

// Returns none if no changes come in time.
fn Watcher.next_changes(edit self, limit: Duration) -> List<unix.Change>? {
  tasks.limit_waits(limit, () => @events.next_skipping(is_ignored))
}

// Waits for changes, and returns whether any came in time.
fn Watcher.listen(edit self, limit: Duration) -> Bool {
  @note_all(@next_changes(limit) else return false)
  true
}

fn Watcher.note_all(edit self, changes: [unix.Change]) {
  noticed = Noticed.now()
  for change in changes { @note(change, noticed) }
}

fn Watcher.note(edit self, change: unix.Change, noticed: Noticed) {
  name = system.decode_file_name(change.name)
  match change.kind {
    :watch_ended => fail error.other("the folder was removed or moved")
    :events_lost => for area in @census.files() + @folder.area_names() {
      @note_progress(area, noticed, @apparent_progress(area))
    }
    _ if not area_file.is_area_name(name) => {}
    :written => @note_progress(name, noticed, :written(noticed.since))
    :closed_after_write => @note_progress(name, noticed, :finished)
    :removed => @note_progress(name, noticed, :removed(noticed.since))
    :moved_away => {
      @renamings.depart(change.move_id, name)
      @note_progress(name, noticed, :removed(noticed.since))
    }
    :moved_here => {
      was_free = @unread.get(name)?.progress is some(:removed(_)) or not @folder.knows(name)
      @renamings.arrive(change.move_id, name, was_free)
      @note_progress(name, noticed, :finished)
    }
    // A new link or a change of mode has no close after it.
    :created | :metadata_changed => @note_if_new(name, noticed)
    :unreadable => {}
  }
}

// Finds the files that have changed since they were read, without relying on events.
fn Watcher.survey(edit self) {
  noticed = Noticed.now()
  for name in @folder.changed_names() { @note_if_new(name, noticed) }
  @survey_due = Clock.monotonic() + survey_interval
}

fn Watcher.note_if_new(edit self, name: Str, noticed: Noticed) {
  if not @unread.has(name) { @note_progress(name, noticed, @apparent_progress(name)) }
}

fn Watcher.note_progress(edit self, name: Str, noticed: Noticed, progress: Progress) {
  edit known = @unread.get_or_insert(name, noticed)
  known = Noticed { since: known.since, time: noticed.time, progress }
}

// For when no event says.
fn Watcher.apparent_progress(self, name: Str) -> Progress {
  if @folder.is_missing(name) { return :removed(Clock.monotonic()) }
  if @folder.is_being_written(name) { :written(Clock.monotonic()) } else { :finished }
}

// A file that's caught in the middle of a save would look removed or cut short, and might make a
// fault look repaired. So the others wait for it, but only once.
fn Watcher.check_saves(edit self) {
  if @unread.any((name, noticed) => @is_unsettled(name, noticed)) {
    until = Clock.monotonic() + settle_time
    while Clock.monotonic() < until and not tasks.is_canceled() {
      _ = @listen(until - Clock.monotonic())
    }
  }

  var due = List<(Text, Noticed)>()
  for name, noticed in replace(edit @unread, Map()) {
    if @is_unsettled(name, noticed) { @unread[name] = noticed } else { due.push((name, noticed)) }
  }

  finished = due.filter(((name, noticed)) => not @is_half_written(name, noticed))
  saved = finished.map(((area, noticed)) => {
    Saved { area, time: noticed.time, is_removed: noticed.progress is :removed(_) }
  })

  // A renaming during the reading may have put another file under a name.
  var whole = @folder.read_whole(saved)
  meanwhile = @next_changes(10ms) else []
  renamed = renamed_names(meanwhile)
  whole.retain(reading => not renamed.has(reading.area))
  readings = @renamings.complete(whole)

  // The rest go to the back of the line.
  done = Set.of(readings.map(reading => copy reading.area))
  for (name, noticed) in due {
    if not done.has(name) {
      @unread[name] = Noticed { ..noticed, since: Clock.monotonic() }
    }
  }

  @note_all(meanwhile)
  @print(@census.apply(readings, Clock.monotonic()))
}

// An editor's save moves a file from or to a name that isn't watched, so only one half is reported.
fn renamed_names(changes: [unix.Change]) -> Set<Text> {
  var names = Set<Text>()
  moves = changes.filter(change => change.kind is :moved_away | :moved_here)
  for _, halves in moves.group_by(change => change.move_id) {
    if halves.size > 1 {
      names.extend(halves.map(half => system.decode_file_name(half.name)))
    }
  }

  names
}

fn Watcher.is_unsettled(self, name: Str, noticed: Noticed) -> Bool {
  // Some editors save by moving the old file away and writing a new one.
  if noticed.progress is :removed(time) { return Clock.monotonic() < time + settle_time }
  Clock.monotonic() < noticed.since + settle_time and @folder.is_being_written(name)
}

// Part of a file can be a valid outline, so it mustn't be read.
fn Watcher.is_half_written(self, name: Str, noticed: Noticed) -> Bool {
  noticed.progress is :written(time)
    and Clock.monotonic() < time + stall_time
    and not @folder.is_closed(name)
}

fn Watcher.print(self, notices: [Notice]) {
  for notice in notices { io.write_stdout(report.text(notice, @census)) }
}
