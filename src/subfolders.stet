// Decides which of a folder's subfolders are the ones that it had before.
import system { Stat }

// What Linux has reported of a name, since a folder was last seen under it.
pub type Fate = present | left | deleted

pub data Known { identity: Stat, fate: Fate = :present }

// A deleted folder's identity may have been given to a new one.
pub fn Known.is_same_as(self, found: Stat) -> Bool {
  @fate is not :deleted and @identity.is_same_file(found)
}

// The name that each of the `found` had, unless it's new. One that has replaced another counts as
// that one.
pub fn former_names(known: Map<Text, Known>, found: Map<Text, Stat>) -> Map<Text, Text> {
  Map.of(found.keys().filter(name => known.has(name)), name => (copy name, copy name))
}
