// The event loop. It waits for saves and for deadlines at the same time.
import error
import file_watch { TreeWatch }
import io
import system
import tasks
import unix
import ./census { Census }
import ./checker { Notice, Reading }
import ./folder { Folder, Followed, Saved }
import ./names
import ./renamings { Renamings }
import ./report
import ./todo { Message, Todo }

// How long a save has to finish before the file is read. Saves within this time are checked
// together.
const settle_time = 200ms

// A file that's been written to and not closed is taken for finished once it's been still this
// long.
const stall_time = 10s

// Linux doesn't report every save, such as one through a link in another folder. So the files are
// also looked over this often, and before each warning.
const survey_interval = 10s

// The last thing that's known to have happened to a file.
type Progress = finished | written(MonotonicTime) | removed(MonotonicTime)

// A file or a folder that has changed since it was read. Later changes don't move `since`.
data Noticed { since: MonotonicTime, time: Moment, progress: Progress = :finished }

fn Noticed.now() -> Noticed { Noticed { since: Clock.monotonic(), time: Clock.now() } }

fn Noticed.saved(self, path: Str) -> Saved {
  Saved { path, time: @time, is_removed: @progress is :removed(_) }
}

type Watcher {
  folder: Folder,
  events: TreeWatch,
  census: Census,
  todo: Todo?,
  unread: Map<Text, Noticed> = Map(),      // oldest first
  renamings: Renamings = Renamings.new(),  // among the unread
  survey_due: MonotonicTime,
}

fn is_ignored(path: [u8], is_folder: Bool, has_parts: Bool) -> Bool {
  folder.is_ignored(names.split(system.decode_file_name(path)).1, is_folder, has_parts)
}

// Watches until the task is canceled.
pub fn run(top: Path, wait: Duration, has_parts: Bool, todo_path: Path?) {
  // The watch begins before the first listing, so that no save can fall between the two.
  events = file_watch.watch_tree_filtered(
    top,
    [],
    (path, is_folder) => is_ignored(path, is_folder, has_parts),
  )
  todo = todo_path.map(path => Todo.start(path))
  var folder = Folder.new(top, has_parts)
  files = folder.read_all(Clock.now())
  census = Census.new(files, wait, Clock.monotonic())
  survey_due = Clock.monotonic() + survey_interval
  var watcher = Watcher { folder, events, census, todo, survey_due }
  areas = watcher.census.files().size.with_noun("area", "areas")
  Log.line("watching {system.unquoted_line(areas)}, and waiting {wait} for matching edits")

  while not tasks.is_canceled() { watcher.step() }

  open = watcher.census.fault_count()
  if open > 0 {
    Log.line("stopped with {system.unquoted_line(open.with_noun("fault", "faults"))} still open")
  }
}

fn Watcher.step(edit self) {
  // Deadlines are judged by a time that has come.
  claim before Census.warn(_, time) {
    any Clock.monotonic() returned seen { seen == time }
  }

  // First the files themselves are looked over for a repair, and the saves are checked.
  claim before Census.warn(_, _) {
    Watcher.survey returned _
      and after Watcher.survey(_) returned _ { Watcher.check_saves returned _ }
  }

  claim if succeeds {
    after Census.warn(_, _) returned warnings { Watcher.print(_, warnings) returned _ }
  }

  never_due = MonotonicTime.distant_future()
  warning_due = @census.next_due() else never_due
  reading_due = if @unread.is_empty() { never_due } else { @unread.value_at(0).since + settle_time }
  next_due = min(@survey_due, min(warning_due, reading_due))
  now = Clock.monotonic()
  if now < next_due {
    _ = @listen(next_due - now)
    return
  }

  // Catching up has a limit, so that a stream of saves can't hold back a warning.
  while Clock.monotonic() < now + settle_time and @listen(1ms) {}

  // A repair may have been saved in time, and its event be still on its way or lost.
  if min(@survey_due, warning_due) <= now { @survey() }
  @check_saves()
  if warning_due <= now { @print(@census.warn(now)) }
}

// Returns none if no changes come in time.
fn Watcher.next_changes(edit self, limit: Duration) -> List<unix.Change>? {
  has_parts = @folder.has_parts
  tasks.limit_waits(
    limit,
    () => @events.next_skipping((path, is_folder) => is_ignored(path, is_folder, has_parts)),
  )
}

// Waits for changes, and returns whether any came in time.
fn Watcher.listen(edit self, limit: Duration) -> Bool {
  @note_all(@next_changes(limit) else return false)
  true
}

fn Watcher.note_all(edit self, changes: [unix.Change]) {
  noticed = Noticed.now()
  for change in changes { @note(change, noticed) }
}

fn Watcher.note(edit self, change: unix.Change, noticed: Noticed) {
  name = system.decode_file_name(change.name)
  match change.kind {
    :watch_ended => fail error.other("the folder was removed or moved")
    :events_lost => for area in @census.files() + @folder.changed_names().keys() {
      @note_progress(area, noticed, @apparent_progress(area))
    }
    _ if name.is_empty() or is_ignored(change.name, change.is_folder, @folder.has_parts) => {}
    _ if change.is_folder => @note_folder("{name}/", change.kind, noticed)
    // These are the files in a folder that has just arrived, which are found when it's followed.
    _ if change.was_listed => {}
    :written => @note_progress(name, noticed, :written(noticed.since))
    :closed_after_write => @note_progress(name, noticed, :finished)
    :removed => @note_progress(name, noticed, :removed(noticed.since))
    :moved_away => {
      @renamings.depart(change.move_id, name)
      @note_progress(name, noticed, :removed(noticed.since))
    }
    :moved_here => {
      was_free = @unread.get(name)?.progress is some(:removed(_)) or not @folder.knows(name)
      @renamings.arrive(change.move_id, name, was_free)
      @note_progress(name, noticed, :finished)
    }
    // A new link or a change of mode has no close after it.
    :created | :metadata_changed => @note_if_new(name, noticed)
    :unreadable => {}
  }
}

fn Watcher.note_folder(edit self, path: Str, kind: unix.ChangeKind, noticed: Noticed) {
  match kind {
    :removed => @folder.note_fate(path, :deleted)
    :moved_away => @folder.note_fate(path, :left)
    :moved_here => @folder.note_fate(path, :covered)
    else => {}
  }

  is_gone = kind is :removed | :moved_away
  @note_progress(path, noticed, if is_gone { :removed(noticed.since) } else { :finished })
}

// Finds the files that have changed since they were read, without relying on events.
fn Watcher.survey(edit self) {
  claim if succeeds { Folder.changed_names returned _ }

  noticed = Noticed.now()
  for name in @folder.changed_names() { @note_if_new(name, noticed) }
  @survey_due = Clock.monotonic() + survey_interval
}

fn Watcher.note_if_new(edit self, name: Str, noticed: Noticed) {
  if not @unread.has(name) { @note_progress(name, noticed, @apparent_progress(name)) }
}

fn Watcher.note_progress(edit self, name: Str, noticed: Noticed, progress: Progress) {
  edit known = @unread.get_or_insert(name, noticed)
  known = Noticed { since: known.since, time: noticed.time, progress }
}

// For when no event says.
fn Watcher.apparent_progress(self, name: Str) -> Progress {
  if @folder.is_missing(name) { return :removed(Clock.monotonic()) }
  if @folder.is_being_written(name) { :written(Clock.monotonic()) } else { :finished }
}

fn Watcher.check_saves(edit self) {
  @let_saves_settle()
  readings = @read_changes()
  @print(@census.apply(readings, Clock.monotonic()))
}

// A file that's caught in the middle of a save would look removed or cut short, and might make a
// fault look repaired. So the others wait for it, but only once.
fn Watcher.let_saves_settle(edit self) {
  if not @unread.any((path, noticed) => @is_unsettled(path, noticed)) { return }
  until = Clock.monotonic() + settle_time
  while Clock.monotonic() < until and not tasks.is_canceled() {
    _ = @listen(until - Clock.monotonic())
  }
}

// Reads the unread folders and files that are ready. The readings are in the order that their
// changes were noticed, since that's how saves are numbered.
fn Watcher.read_changes(edit self) -> List<Reading> {
  // A folder that settles while the others are followed has to be kept for the next time.
  held = Set.of(
    @unread.keys().filter(path => names.is_folder(path) and @is_unsettled(path, @unread[path]))
  )
  followed = @follow_folders(held)

  // The files alone are read in that order, so it's needed only to put folders among them.
  order_noticed = if followed.readings.is_empty() { [] } else { @unread.keys() }
  settled = @take_settled_files(held)
  FilesRead { readings, meanwhile } = @read_files(settled)

  @put_back(settled, readings)
  for path in followed.strays { @note_if_new(path, Noticed.now()) }
  @note_all(meanwhile)
  merged(followed.readings, readings, order_noticed)
}

// Finds what's become of the folders that have changed, and adds their files to the unread.
fn Watcher.follow_folders(edit self, held: Set<Text>) -> Followed {
  saved = @unread.filter_map((path, noticed) => {
    if names.is_folder(path) and not held.has(path) { noticed.saved(path) } else { none }
  })

  if saved.is_empty() { return Followed {} }
  now = Noticed.now()
  followed = @folder.follow(saved, now.time)
  @take_unread_along(followed.readings)
  for path in followed.readings.map(reading => copy reading.path) + followed.files {
    @note_if_new(path, names.nearest(path, @unread).map(around => @unread[around]) else now)
  }

  followed
}

// An unread file goes where its folder has gone. Its path is kept too, since it may have been
// noticed when another folder had taken that name.
fn Watcher.take_unread_along(edit self, folders: [Reading]) {
  var new_paths = Map<Text, Text>()
  for reading in folders {
    if reading.content is not :absent and reading.renamed_from is some(from) {
      new_paths[from] = reading.path
    }
  }

  if new_paths.is_empty() { return }
  @renamings.move_folders(new_paths)
  for path, noticed in replace(edit @unread, Map()) {
    @note_progress(path, noticed, noticed.progress)
    if not names.is_folder(path) and names.moved(path, new_paths) is some(moved) {
      @note_progress(moved, noticed, noticed.progress)
    }
  }
}

// Takes out of the unread all that has settled, apart from the `held` folders. Returns the files
// among those, unless their folder can't be read.
fn Watcher.take_settled_files(edit self, held: Set<Text>) -> List<(Text, Noticed)> {
  var settled = List<(Text, Noticed)>()
  for path, noticed in replace(edit @unread, Map()) {
    if held.has(path) or @is_unsettled(path, noticed) {
      @unread[path] = noticed
    } else if not names.is_folder(path) and @folder.reaches(path) {
      settled.push((path, noticed))
    } else {
      @renamings.forget(path)
    }
  }

  settled
}

// `meanwhile` has the changes that were reported during the reading, and haven't been noted yet.
data FilesRead { readings: List<Reading>, meanwhile: List<unix.Change> }

// Leaves out each file that can't be trusted yet: one that's half written, that changes or is
// renamed as it's read, or whose other name isn't ready.
fn Watcher.read_files(edit self, files: [(Text, Noticed)]) -> FilesRead {
  finished = files.filter_map(((path, noticed)) => {
    if @is_half_written(path, noticed) { none } else { noticed.saved(path) }
  })

  var readings = @folder.read_whole(finished)

  // A renaming during the reading may have put another file under a name.
  meanwhile = @next_changes(10ms) else []
  renamed = renamed_names(meanwhile)
  readings.retain(reading => not renamed.has(reading.path))
  FilesRead { readings: @renamings.complete(readings), meanwhile }
}

// Those of the files that got no reading go to the back of the line.
fn Watcher.put_back(edit self, files: [(Text, Noticed)], readings: [Reading]) {
  read_paths = Set.of(readings.map(reading => copy reading.path))
  for (path, noticed) in files {
    if not read_paths.has(path) {
      @unread[path] = Noticed { ..noticed, since: Clock.monotonic() }
    }
  }
}

// Sorts the readings of both by where their paths are in the `order`.
fn merged(folders: [Reading], take files: List<Reading>, order: [Text]) -> List<Reading> {
  if folders.is_empty() { return files }
  var positions = Map<Text, Int>()
  for at, path in order { positions[path] = at }
  files.extend(folders)
  files.sort_by_int(reading => positions[reading.path])
  files
}

// An editor's save moves a file from or to a name that isn't watched, so only one half is reported.
fn renamed_names(changes: [unix.Change]) -> Set<Text> {
  var renamed = Set<Text>()
  moves = changes.filter(change => change.kind is :moved_away | :moved_here)
  for _, halves in moves.group_by(change => change.move_id) {
    if halves.size > 1 {
      renamed.extend(halves.map(half => system.decode_file_name(half.name)))
    }
  }

  renamed
}

fn Watcher.is_unsettled(self, name: Str, noticed: Noticed) -> Bool {
  // Some editors save by moving the old file away and writing a new one.
  if noticed.progress is :removed(time) { return Clock.monotonic() < time + settle_time }
  Clock.monotonic() < noticed.since + settle_time and @folder.is_being_written(name)
}

// Part of a file can be a valid outline, so it mustn't be read.
fn Watcher.is_half_written(self, name: Str, noticed: Noticed) -> Bool {
  noticed.progress is :written(time)
    and Clock.monotonic() < time + stall_time
    and not @folder.is_closed(name)
}

fn Watcher.print(edit self, notices: [Notice]) {
  if edit @todo is some(todo) {
    // This would print even after a signal, which may have cut short the wait for a repair.
    if tasks.is_canceled() { return }
    todo.print(notices.map(notice => Message { notice, text: report.text(notice, @census) }))
  } else {
    for notice in notices { io.write_stdout(report.text(notice, @census)) }
  }
}
