// Reads the areas' files. The folder isn't kept open, since Linux then wouldn't report its removal.
import io
import ./area_file { Content }
import ./checker { Reading }

pub fn area_names(top: Path) -> List<Text> {
  io.list_names(top).filter(name => area_file.is_area_name(name))
}

// Takes each file's name and the time that it was saved.
pub fn read_all(top: Path, saved: [(Text, Moment)]) -> List<Reading> {
  folder = io.Folder.open_to_read(top)
  saved.map(((area, time)) => Reading { area, content: read_area(folder, area), time })
}

// A link is refused, because a save to its target wouldn't be noticed.
fn read_area(folder: io.Folder, name: Str) -> Content {
  bytes = folder.read(name) catch e {
    if e.reason is :canceled { fail e }
    return if e.reason is :missing | :is_folder {
      :absent
    } else {
      :unusable(:unreadable("{e.reason}"))
    }
  }

  area_file.parse(bytes)
}

// False if the system can't tell. Whatever makes this fail will be reported when the file is read.
pub fn is_being_written(top: Path, name: Str) -> Bool {
  (io.is_open_for_writing("{top}/{name}") catch _ { none }) == true
}

// Some editors save by moving the old file away and writing a new one.
pub fn may_be_mid_save(top: Path, name: Str) -> Bool {
  is_being_written(top, name) or not (io.exists("{top}/{name}") catch _ { true })
}
