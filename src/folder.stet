// Reads the areas' files. The folder isn't kept open, since Linux then wouldn't report its removal.
import io
import system { Stat }
import ./area_file { Content }
import ./checker { Reading }

pub type Folder {
  top: Path,
  stats: Map<Text, Stat> = Map(),  // of each file, just before it was last read
}

pub fn Folder.new(top: Path) -> Folder { Folder { top } }

pub fn Folder.area_names(self) -> List<Text> {
  io.list_names(@top).filter(name => area_file.is_area_name(name))
}

// The files that have been changed, created or removed since they were last read.
pub fn Folder.changed_names(self) -> Set<Text> {
  opened = io.Folder.open_to_read(@top)
  Set.of(@area_names() + @stats.keys()).filter(name => stat_of(opened, name) != @stats.get(name))
}

// Whether there was a file when this name was last read.
pub fn Folder.knows(self, name: Str) -> Bool { @stats.has(name) }

pub fn Folder.read_all(edit self, time: Moment) -> List<Reading> {
  opened = io.Folder.open_to_read(@top)
  @area_names().map(area => Reading { area, content: @read(opened, area).content, time })
}

pub data Saved { area: Text, time: Moment, is_removed: Bool }

// Leaves out any file that changes as it's read. So it does one whose next save may have begun,
// unless that's the same as at the last try.
pub fn Folder.read_whole(edit self, saved: [Saved]) -> List<Reading> {
  opened = io.Folder.open_to_read(@top)
  var readings = List<Reading>()
  for Saved { area, time, is_removed } in saved {
    last_try = copy @stats.get(area)
    Attempt { content, stat, size } = @read(opened, area)
    may_be_mid_save = if stat is none { not is_removed } else { @is_being_written(area) }
    is_still = stat_of(opened, area) == stat and (size is none or size == stat?.size)
    if is_still and (stat == last_try or not may_be_mid_save) {
      readings.push(Reading { area, content, time })
    }
  }

  readings
}

// `size` is how many bytes were read. Two saves in one tick of the disk's clock can have one Stat.
data Attempt { content: Content, stat: Stat?, size: Int? = none }

// A link is refused, because a save to its target wouldn't be noticed.
fn Folder.read(edit self, opened: io.Folder, name: Str) -> Attempt {
  stat = stat_of(opened, name)
  if stat is some(found) { @stats[name] = found } else { @stats.swap_remove(name) }
  bytes = opened.read(name) catch e {
    if e.reason is :canceled { fail e }
    is_absent = e.reason is :missing | :is_folder
    return Attempt {
      content: if is_absent { :absent } else { :unusable(:unreadable("{e.reason}")) },
      stat,
    }
  }

  Attempt { content: area_file.parse(bytes), stat, size: bytes.size }
}

// Whatever makes this or `has_writer` fail will be reported when the file is read.
fn stat_of(opened: io.Folder, name: Str) -> Stat? {
  opened.stat(name) catch _ { none }
}

fn Folder.has_writer(self, name: Str) -> Bool? {
  io.is_open_for_writing("{@top}/{name}") catch _ { none }
}

// Both of these are false if the system can't tell, as for another user's file.
pub fn Folder.is_being_written(self, name: Str) -> Bool { @has_writer(name) == true }
pub fn Folder.is_closed(self, name: Str) -> Bool { @has_writer(name) == false }

pub fn Folder.is_missing(self, name: Str) -> Bool {
  not (io.exists("{@top}/{name}") catch _ { true })
}
