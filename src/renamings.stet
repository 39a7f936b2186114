// Follows files from name to name, between one reading and the next.
import ./checker { Reading }
import ./names

pub type Renamings {
  // For each name that a file has left or come to, what the file that's there now was last read as.
  origins: Map<Text, Text?> = Map(),
  latest_departure: (Int, Text)? = none,
}

pub fn Renamings.new() -> Renamings { Renamings {} }

// Linux reports a renaming in two halves, which have the same `move_id`.
pub fn Renamings.depart(edit self, move_id: Int, name: Str) { @latest_departure = (move_id, name) }

// Moving a file onto another is only a save of that one, and moving it to another folder is no
// renaming.
pub fn Renamings.arrive(edit self, move_id: Int, name: Str, was_free: Bool) {
  (id, from) = @latest_departure.take() else return
  if id != move_id or names.split(from).0 != names.split(name).0 { return }
  origin = @origins.put(from, none) else copy from
  is_vacated = @origins.get(name) is some(none)
  if was_free or is_vacated { @origins[name] = origin }
}

// Takes the new paths of folders that were renamed. A file in one may have been renamed before
// that, or after it, or both.
pub fn Renamings.move_folders(edit self, new_paths: Map<Text, Text>) {
  var earlier = Map<Text, Text?>(), later = Map<Text, Text?>()
  for name, origin in @origins {
    if names.moved(name, new_paths) is some(path) {
      earlier[path] = if origin is some(from) { names.moved(from, new_paths) } else { none }
    } else {
      later[name] = origin
    }
  }

  @origins = copy earlier
  for name, origin in later {
    @origins[name] = if origin is some(from) { copy earlier.get(from) else origin } else { none }
  }
}

// For a file that won't be read, since its folder won't.
pub fn Renamings.forget(edit self, name: Str) { @origins.swap_remove(name) }

// Tells each reading what its file was last read as. Both names of a renaming have to be checked
// together, so this leaves out a reading whose counterpart is missing.
pub fn Renamings.complete(edit self, take readings: List<Reading>) -> List<Reading> {
  var linked = Map<Text, List<Text>>()
  for name, origin in @origins {
    from = origin else continue
    linked.get_or_insert(name, []).push(from)
    linked.get_or_insert(from, []).push(name)
  }

  var ready = Set.of(readings.map(reading => copy reading.path))
  var missing = linked.keys().filter(name => not ready.has(name))
  while missing.pop() is some(name) {
    for other in linked[name] {
      if ready.swap_remove(other) { missing.push(other) }
    }
  }

  readings.retain(reading => ready.has(reading.path))
  for edit reading in readings {
    if @origins.swap_remove(reading.path) is some(origin) and origin != reading.path {
      reading.renamed_from = origin
    }
  }

  readings
}
