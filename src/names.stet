// How files and folders are named. A path leads from the watched folder, and a folder's ends with a
// slash, as in "t1/". The watched folder's is empty. A folder's checker knows only the last names,
// as in "a.area".

// The name by which a folder's checker knows the folder.
pub const itself = ""

// Parts have one more neighbor, the frame, which has all the ground that isn't their area's. So
// they fill that area just when they have no gap or overlap.
pub const frame = ".."

pub fn is_file(name: Str) -> Bool { name != itself and name != frame }

pub fn is_folder(path: Str) -> Bool { path.ends_with("/") }

// The folder that a file is in, and its name there. A folder gives its own path, and `itself`.
pub fn split(path: Str) -> (Str, Str) {
  start = (path.find_last('/') else -1) + 1
  (path[..start], path[start..])
}

// The folder that this is or is in, and then each one above that, apart from the watched one.
pub fn upward(path: Str) -> List<Str> {
  var folders = List<Str>(), folder = split(path).0
  while not folder.is_empty() {
    folders.push(folder)
    folder = split(folder.trim_suffix("/")).0
  }

  folders
}

// The first of those that's among these folders.
pub fn nearest<T>(path: Str, folders: Map<Text, T>) -> Text? {
  copy upward(path).first_where(folder => folders.has(folder))
}

// Where a file or folder has gone, if one of these folders took it along to its new path.
pub fn moved(path: Str, new_paths: Map<Text, Text>) -> Text? {
  from = try nearest(path, new_paths)
  new_paths[from] + path[from.size..]
}

// The frame is known to the user as its area's file.
pub fn path_of(folder: Str, name: Str) -> Text {
  if name == frame { area_of(folder) } else { folder + name }
}

// The file whose parts are in this folder, and the other way round.
pub fn area_of(folder: Str) -> Text { folder.trim_suffix("/") + ".area" }
pub fn parts_of(area: Str) -> Text { area.trim_suffix(".area") + "/" }

expect split("t1/b/c.area") == ("t1/b/", "c.area") and split("c.area") == ("", "c.area")
expect path_of("t1/b/", frame) == "t1/b.area" and parts_of("t1/b.area") == "t1/b/"
expect upward("t1/b/c.area") == ["t1/b/", "t1/"] and upward("t1/") == ["t1/"]
expect split("t1/") == ("t1/", itself)
