// Reads the areas' files, and the folders of their parts. No folder is kept open, since Linux then
// wouldn't report its removal. Files and folders are named by their paths, as in names.stet.
import io
import system { Stat }
import ./area_file { Content }
import ./checker { Reading }
import ./names
import ./subfolders { Fate, Known }

// What's known of one folder.
data Listing {
  stats: Map<Text, Stat> = Map(),  // of each file, just before it was last read
  subfolders: Map<Text, Known> = Map(),
  identity: Stat? = none,  // the watched folder is whichever has its path
  problem: Text? = none,   // why it can't be read
}

pub type Folder { top: Path, pub readonly has_parts: Bool, listings: Map<Text, Listing> }

pub fn Folder.new(top: Path, has_parts: Bool) -> Folder {
  Folder { top, has_parts, listings: Map.of_pairs([("", Listing {})]) }
}

pub fn is_ignored(name: Str, is_folder: Bool, has_parts: Bool) -> Bool {
  if is_folder { not has_parts or name.starts_with(".") } else { not area_file.is_area_name(name) }
}

// Returns none if another folder has its path.
fn Folder.open(self, path: Str, listing: Listing) -> io.Folder? {
  top = io.Folder.open_to_read(@top)
  identity = listing.identity else return top
  opened = top.subfolder(path.trim_suffix("/"))
  if opened.stat() is some(stat) and stat.is_same_file(identity) { opened } else { none }
}

// What's in a folder now. Its subfolders' names end with a slash.
data Entries { files: Map<Text, Stat?> = Map(), subfolders: Map<Text, Stat> = Map() }

type Sight = listed(Entries) | unreadable(Text) | elsewhere

fn Folder.look(self, path: Str, listing: Listing) -> Sight {
  entries = @entries(path, listing) catch e {
    if path.is_empty() or e.reason is :canceled { fail e }
    is_gone = e.reason is :missing | :not_folder | :link
    return if is_gone { :elsewhere } else { :unreadable("{e.reason}") }
  }

  if take entries is some(found) { :listed(found) } else { :elsewhere }
}

// A listing takes time, so it's tried again if a subfolder seems to be gone.
fn Folder.look_hard(self, path: Str, listing: Listing) -> Sight {
  for _ in 0..3 {
    sight = @look(path, listing)
    :listed(entries) = sight else return sight
    if not subfolders.lacks_any(listing.subfolders, entries.subfolders) { return sight }
  }

  @look(path, listing)
}

fn Folder.entries(self, path: Str, listing: Listing) -> Entries? {
  opened = try @open(path, listing)
  var entries = Entries {}
  for name in opened.list_names() {
    may_be_folder = not is_ignored(name, true, @has_parts)
    if not (may_be_folder or area_file.is_area_name(name)) { continue }

    // A subfolder that may be listed and not entered can't be read.
    stat = if path.is_empty() { stat_of(opened, name) } else { opened.stat(name) }
    if area_file.is_area_name(name) { entries.files[name] = stat }
    if may_be_folder and stat is some(found) and found.kind is :folder {
      entries.subfolders["{name}/"] = found
    }
  }

  entries
}

fn Listing.changed_files(self, entries: Entries, counts_all: Bool = false) -> List<Text> {
  present = entries.files.filter_map((name, stat) => {
    if counts_all or stat != @stats.get(name) { copy name } else { none }
  })

  present + @stats.filter_map((name, _) => if entries.files.has(name) { none } else { copy name })
}

// Whether what this folder or one above it last held is standing in for it.
fn Folder.is_hidden(self, path: Str) -> Bool {
  names.upward(path).any(folder => @listings.get(folder)?.problem is not none)
}

// Whether the file is in a folder that's been found, and could be read.
pub fn Folder.reaches(self, path: Str) -> Bool {
  @listings.has(names.split(path).0) and not @is_hidden(path)
}

// The files and folders that have been changed, created or removed since they were last read.
pub fn Folder.changed_names(self) -> Set<Text> {
  var changed = Set<Text>()
  for path, listing in @listings {
    if @is_hidden(names.area_of(path)) { continue }
    sight = @look(path, listing)
    if sight is :elsewhere or sight.problem() != listing.problem { changed.add(path) }
    :listed(entries) = sight else continue
    made = entries.subfolders.keys().filter(name => not listing.subfolders.has(name))
    changed.extend((made + listing.changed_files(entries)).map(name => path + name))
  }

  changed
}

fn Sight.problem(self) -> Text? {
  if self is :unreadable(reason) { reason } else { none }
}

// Whether there was a file when this name was last read.
pub fn Folder.knows(self, path: Str) -> Bool {
  (folder, name) = names.split(path)
  @listings.get(folder) is some(listing) and listing.stats.has(name)
}

// Only the first report counts, since a later one is about some other folder.
pub fn Folder.note_fate(edit self, path: Str, fate: Fate) {
  (parent, name) = names.split(path.trim_suffix("/"))
  edit listing = @listings.get(parent) else return
  edit known = listing.subfolders.get("{name}/") else return
  if known.fate is :present { known.fate = fate }
}

// A file or a folder that's known to have changed, and when.
pub data Saved { path: Text, time: Moment, is_removed: Bool }

// The readings of the folders that have changed, the files that need reading, and the folders that
// weren't where they should be.
pub data Followed { readings: List<Reading> = [], files: List<Text> = [], strays: List<Text> = [] }

// How closely a folder and all those below it are looked at. `hinted` leaves out those that nothing
// was reported of.
type Care = not_at_all | hinted | changed_files | all_files

// A folder, and the path that it had, unless it's new.
data Visit { path: Text, was: Text?, identity: Stat?, care: Care, is_renamed: Bool = false }

type Walk {
  hints: Map<Text, Saved>,
  time: Moment,  // for the changes that have no hint
  waiting: List<Visit>,
  followed: Followed = Followed {},
}

// Looks at these folders and the ones that they're in. A missing one is removed only if it's among
// them, and `is_removed`.
pub fn Folder.follow(edit self, saved: [Saved], time: Moment) -> Followed {
  @walk(Map.of(saved, hint => (copy hint.path, copy hint)), :hinted, time)
}

fn Folder.walk(edit self, take hints: Map<Text, Saved>, care: Care, time: Moment) -> Followed {
  hinted = Set.of(hints.keys() + hints.map((path, _) => copy names.split(names.area_of(path)).0))
  var walk = Walk { hints, time, waiting: [Visit { path: "", was: "", identity: none, care }] }
  var earlier = replace(edit @listings, Map())
  while walk.waiting.pop() is some(visit) {
    var listing = Listing {}
    if visit.was is some(was) {
      listing = earlier.swap_remove(was) else panic("it was known")
    }

    listing.identity = visit.identity
    is_skipped = visit.care is :not_at_all or (visit.care is :hinted and not hinted.has(visit.path))
    sight: Sight? = if is_skipped { none } else { @look_hard(visit.path, listing) }
    walk.visit(visit, edit listing, sight)
    @listings[visit.path] = listing
  }

  take walk.followed
}

fn Walk.report(edit self, path: Str, take content: Content, take renamed_from: Text?) {
  time = @hints.get(path)?.time else @time
  @followed.readings.push(Reading { path, content, time, renamed_from })
}

fn Walk.visit(edit self, visit: Visit, edit listing: Listing, sight: Sight?) {
  had_problem = copy listing.problem
  match sight {
    some(:elsewhere) => @followed.strays.push(visit.path)
    some(seen) => listing.problem = seen.problem()
    none => {}
  }

  if visit.was is none or visit.is_renamed or listing.problem != had_problem {
    content: Content = if listing.problem is some(why) {
      :unusable(:unreadable(why))
    } else {
      :listed
    }

    @report(visit.path, content, if visit.is_renamed { visit.was } else { none })
  }

  if sight is some(:listed(entries)) {
    // Saves are passed over while a folder can't be read.
    care: Care = if had_problem is none { visit.care } else { :all_files }
    changed = listing.changed_files(entries, counts_all: care is :all_files)
    @followed.files.extend(changed.map(name => visit.path + name))
    listing.subfolders = @descend(Visit { ..visit, care }, listing.subfolders, entries.subfolders)
  } else {
    care: Care = if listing.problem is none { visit.care } else { :not_at_all }
    for name, known in listing.subfolders { @waiting.push(visit.below(name, name, known, care)) }
  }
}

fn Visit.below(self, name: Str, from: Str?, known: Known, care: Care) -> Visit {
  Visit {
    path: @path + name,
    was: from.map(former => (@was else panic("it had subfolders")) + former),
    identity: known.identity,
    care,
    is_renamed: from is some(former) and former != name,
  }
}

// Plans a visit to each subfolder, and returns what's now known of them.
fn Walk.descend(
  edit self,
  visit: Visit,
  earlier: Map<Text, Known>,
  found: Map<Text, Stat>,
) -> Map<Text, Known> {
  former = subfolders.former_names(earlier, found)
  var known = Map<Text, Known>()
  for name in reverse found.keys() {
    from = former.get(name)
    is_same = from == name and earlier[name].is_same_as(found[name])
    care: Care = if is_same or visit.care is :all_files { visit.care } else { :changed_files }
    known[name] = Known { identity: found[name] }
    @waiting.push(visit.below(name, from.map(text => text[..]), known[name], care))
  }

  kept = Set.of(former.values())
  for name, missing in earlier {
    if kept.has(name) { continue }
    gone = visit.below(name, name, missing, :not_at_all)
    if found.has(name) or @hints.get(gone.path)?.is_removed == true {
      @report(gone.path, :absent, if gone.was == gone.path { none } else { gone.was })
    } else {
      known[name] = missing
      @followed.strays.push(gone.path)
      @waiting.push(gone)
    }
  }

  known
}

// Leaves out the files of a folder that moves just then. They're found when it's followed.
pub fn Folder.read_all(edit self, time: Moment) -> List<Reading> {
  var followed = @walk(Map(), :all_files, time)
  for files in followed.files.chunks_by(path => names.split(path).0) {
    opened = @open_around(files[0]) else continue
    for path in files {
      followed.readings.push(Reading { path, content: @read(opened, path).content, time })
    }
  }

  take followed.readings
}

// Opens the folder that a file is in. What's wrong with a subfolder is found when it's followed.
fn Folder.open_around(self, path: Str) -> io.Folder? {
  folder = names.split(path).0
  @open(folder, @listings[folder]) catch e {
    if folder.is_empty() or e.reason is :canceled { fail e }
    none
  }
}

// Leaves out any file that changes as it's read, or whose folder isn't where it was. So it does one
// whose next save may have begun, unless that's the same as at the last try.
pub fn Folder.read_whole(edit self, saved: [Saved]) -> List<Reading> {
  var readings = List<Reading>()
  for files in saved.chunks_by(file => names.split(file.path).0) {
    opened = @open_around(files[0].path) else continue
    for Saved { path, time, is_removed } in files {
      (folder, name) = names.split(path)
      last_try = copy @listings[folder].stats.get(name)
      Attempt { content, stat, size } = @read(opened, path)
      may_be_mid_save = if stat is none { not is_removed } else { @is_being_written(path) }
      is_still = stat_of(opened, name) == stat and (size is none or size == stat?.size)
      if is_still and (stat == last_try or not may_be_mid_save) {
        readings.push(Reading { path, content, time })
      }
    }
  }

  readings
}

// `size` is how many bytes were read. Two saves in one tick of the disk's clock can have one Stat.
data Attempt { content: Content, stat: Stat?, size: Int? = none }

// A link is refused, because a save to its target wouldn't be noticed.
fn Folder.read(edit self, opened: io.Folder, path: Str) -> Attempt {
  (folder, name) = names.split(path)
  stat = stat_of(opened, name)
  edit stats = @listings[folder].stats
  if stat is some(found) { stats[name] = found } else { stats.swap_remove(name) }
  bytes = opened.read(name) catch e {
    if e.reason is :canceled { fail e }
    is_absent = e.reason is :missing | :is_folder
    return Attempt {
      content: if is_absent { :absent } else { :unusable(:unreadable("{e.reason}")) },
      stat,
    }
  }

  Attempt { content: area_file.parse(bytes), stat, size: bytes.size }
}

// Whatever makes this or `has_writer` fail will be reported when the file is read.
fn stat_of(opened: io.Folder, name: Str) -> Stat? {
  opened.stat(name) catch _ { none }
}

fn Folder.has_writer(self, path: Str) -> Bool? {
  io.is_open_for_writing(try @top.inside(path)) catch _ { none }
}

// Both of these are false if the system can't tell, as for another user's file.
pub fn Folder.is_being_written(self, path: Str) -> Bool { @has_writer(path) == true }
pub fn Folder.is_closed(self, path: Str) -> Bool { @has_writer(path) == false }

pub fn Folder.is_missing(self, path: Str) -> Bool {
  if names.is_folder(path) {
    stat = io.Folder.open_to_read(@top).stat(path.trim_suffix("/")) catch _ { return false }
    return stat?.kind != :folder
  }

  not (io.exists(@top.inside(path) else panic("it's a file's path")) catch _ { true })
}
