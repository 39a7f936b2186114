// Decides which of a folder's subfolders are the ones that it had before.
import system { Stat }

// What Linux first reported of a name, since a folder was last seen under it. It's `covered` if
// another was moved there.
pub type Fate = present | left | deleted | covered

pub data Known { identity: Stat, fate: Fate = :present }

// A deleted folder's identity may have been given to a new one.
pub fn Known.is_same_as(self, found: Stat) -> Bool {
  @fate is not :deleted and @identity.is_same_file(found)
}

// The name that each of the `found` had, unless it's new. Folders are followed by their identities,
// since a renaming may not be reported, as in a folder that's just been renamed itself. One that
// has replaced another counts as that one, unless it was renamed from beside it once that name was
// free.
pub fn former_names(known: Map<Text, Known>, found: Map<Text, Stat>) -> Map<Text, Text> {
  var displaced = Map<(Int, Int), Text>(), former = Map<Text, Text>()
  for name, folder in known {
    if found.get(name) is some(stat) and folder.is_same_as(stat) {
      former[name] = name
    } else if folder.fate is not :deleted {
      displaced[(folder.identity.device, folder.identity.inode)] = name
    }
  }

  var arrivals = Map<Text, Text>()
  for name, stat in found {
    if former.has(name) { continue }
    arrivals[name] = displaced.swap_remove((stat.device, stat.inode)) else continue
  }

  vacated = Set.of(arrivals.values())
  for name, from in arrivals {
    if known.get(name)?.fate is none | some(:left | :deleted) or vacated.has(name) {
      former[name] = from
    }
  }

  renamed = Set.of(former.values())
  for name, _ in found {
    if known.has(name) and not former.has(name) and not renamed.has(name) { former[name] = name }
  }

  former
}

// Whether one of the known folders may have slipped past the listing, by being renamed just then.
pub fn lacks_any(known: Map<Text, Known>, found: Map<Text, Stat>) -> Bool {
  present = Set.of(found.map((_, stat) => (stat.device, stat.inode)))
  known.any((_, folder) => {
    folder.fate is not :deleted and not present.has((folder.identity.device, folder.identity.inode))
  })
}
