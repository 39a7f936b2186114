import system { FileTime }

fn stat(inode: Int) -> Stat {
  Stat {
    kind: :folder,
    size: 0,
    modified: FileTime { seconds: 0, subsecond_nanos: 0 },
    device: 1,
    inode,
  }
}

// a and b were folders 1 and 2. Gives each name that's found, and the name that it had.
fn followed(fates: (Fate, Fate), found: [(Str, Int)]) -> Text {
  known: Map<Text, Known> = Map.of_pairs([
    ("a", Known { identity: stat(1), fate: fates.0 }),
    ("b", Known { identity: stat(2), fate: fates.1 }),
  ])
  former = former_names(known, Map.of(found, ((name, inode)) => (copy name, stat(inode))))
  found.map(((name, _)) => "{name}={former.get(name) else "new"}").join(" ")
}

test "a folder is followed to a free name, whether or not that was reported" {
  fate = each(Fate.present, Fate.left)
  expect followed((fate, :present), [("b", 2), ("c", 1)]) == "b=b c=a"
  expect followed((fate, :present), [("a", 3), ("b", 2), ("c", 1)]) == "a=new b=b c=a"
  expect followed((fate, fate), [("a", 2), ("b", 1)]) == "a=b b=a"
  expect followed((fate, each(Fate.left, Fate.deleted)), [("b", 1)]) == "b=a"
}

test "a folder that replaces another counts as that one" {
  expect followed((:deleted, :present), [("a", each(1, 3)), ("b", 2)]) == "a=a b=b"
  expect followed((:left, each(Fate.present, Fate.covered)), [("b", 1)]) == "b=b"
}

test "a new folder isn't taken for a deleted one whose identity it has" {
  expect followed((:deleted, :present), [("b", 2), ("c", 1)]) == "b=b c=new"
}
