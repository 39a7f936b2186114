// How files and folders are named. A path leads from the watched folder, and a folder's ends with a
// slash, as in "t1/". The watched folder's is empty. A folder's checker knows only the last names,
// as in "a.area".

// The name by which a folder's checker knows the folder.
pub const itself = ""

pub fn is_folder(path: Str) -> Bool { path.ends_with("/") }

// The folder that a file is in, and its name there. A folder gives its own path, and `itself`.
pub fn split(path: Str) -> (Str, Str) {
  start = (path.find_last('/') else -1) + 1
  (path[..start], path[start..])
}

pub fn path_of(folder: Str, name: Str) -> Text { folder + name }

expect split("t1/b/c.area") == ("t1/b/", "c.area") and split("c.area") == ("", "c.area")
expect split("t1/") == ("t1/", itself)
