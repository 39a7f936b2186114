import random
import ./atlas { Atlas }
import ./ledger { SaveKind }
import ./sketch { Dot, rectangle }

// Each area is a strip of a long island.
data Strip { name: Text, west: Int, east: Int }

type Island { atlas: Atlas, trades: Trades, save_count: Int = 0 }

// Saves these together, where an empty strip has no file. Returns the notes, each of which has to
// name just files that are there now as its result, and to have used up the others.
fn Island.save(edit self, strips: [Strip], now: MonotonicTime) -> List<Text> {
  var saves = Map<Text, Save>()
  for Strip { name, .. } in strips {
    @save_count += 1
    saves[name] = Save {
      number: @save_count,
      area: name,
      kind: SaveKind.changed,
      time: Moment.epoch(),
    }
  }

  revisions = @atlas.revise(strips.map(strip => {
    (
      copy strip.name,
      if strip.west < strip.east { rectangle(strip.west, 0, strip.east, 10) } else { none },
    )
  }))

  @trades.forget_idle(Set(), now)
  found = @trades.add(revisions, saves, now)
  for Regrouping { before, after, .. } in found {
    expect not before.is_empty() and not after.is_empty()
    expect (before + after).all(area => @atlas.areas().has(area) == after.has(area))
  }

  found.map(note => "{note.before.join("+")} is {note.after.join("+")}")
}

fn Strip.removed(self) -> Strip { Strip { ..self, east: @west } }

test "each split, merger and renaming gets its note, whatever came just before" (seed: u32) {
  var rng = random.new(seed), strips = List<Strip>(), now = Clock.monotonic()
  var island = Island { atlas: Atlas.new(Map()), trades: Trades.new(30s) }, former_ends = Set<Int>()
  for turn in 10..30 {
    now += 1s * rng.below(15)
    (name, choice) = ("{turn}", rng.below(5))
    if strips.is_empty() or choice == 0 {
      west = strips.last()?.east else 0
      strips.push(Strip { name, west, east: west + (1 << 20) + turn })
      _ = island.save(strips.last_items(1), now)
      continue
    }

    last = strips.pop() else panic("there's a strip")
    former_ends.add(last.east)
    if choice == 1 {
      middle = last.west + (last.east - last.west) / 3
      strips.extend([Strip { ..last, east: middle }, Strip { ..last, name, west: middle }])
      first = rng.below(2)
      _ = island.save([strips.last_items(2)[first]], now)
      notes = island.save([strips.last_items(2)[1 - first]], now + 1s)

      // Cutting the island back to where it once ended also finishes the edits since then.
      if first == 1 or not former_ends.has(middle) {
        expect notes == ["{last.name} is {last.name}+{name}"]
      }
    } else if choice == 2 and strips.pop() is some(kept) {
      strips.push(Strip { ..kept, east: last.east })
      _ = island.save(strips.last_items(1), now)
      expect island.save([last.removed()], now + 1s) == ["{kept.name}+{last.name} is {kept.name}"]
    } else if choice == 3 {
      strips.push(Strip { ..last, name })
      expect island.save([last.removed(), Strip { ..last, name }], now) == ["{last.name} is {name}"]
    } else {
      _ = island.save([last.removed()], now)
    }

    now += 1s
  }
}

test "segments' ends are even just if the segments cancel out" (paths: List<List<Dot>>) {
  var segments = List<Segment>(), ends = Ends {}
  for path in paths {
    points = path.first_items(4).map(dot => dot.point())
    for at, from in points {
      to = points[(at + 1) % points.size]
      if from != to { segments.push(Segment { from, to }) }
    }
  }

  ends.add(segments)
  expect ends.counts.is_empty() == edges.net_of(segments).is_empty()
}
