// Remembers the ground that saves have taken, for as long as taking it may be undone. It's undone
// in one place when the area has given back all that the save took there. history.stet says how
// this fits with the other records.
import graph { UnionFind }
import ./atlas { Atlas, Revision, new_names }
import ./box_tree { BoxTree }
import ./corrections { Correction }
import ./edges
import ./geometry { Segment }
import ./loops { Figure, Loops }

// A change that took ground which the area didn't have before its recent saves.
data Advance {
  change: Figure,              // what one save changed in one place
  joined: List<Segment> = [],  // the outer edges that it gave their first partner
  filled: List<Segment> = [],  // the banks of gaps that it gave theirs
  correction: Correction = Correction.new(),
}

// One save of an area.
data RecentSave {
  loops: List<Segment>,
  dropped: List<Segment>,  // edges that had never had a partner
  wait_ends: MonotonicTime,
  created_area: Bool,
  advances: List<Advance> = [],
  is_at_fault: Bool = true,  // it is if a later save of its area is
}

// How much of a save can be undone without a fault.
type Leeway = all | all_but_repairs | nothing

// A save can be undone for as long as it's at fault, and otherwise within the waiting period. But
// removing a sound area is a fault however new it is, and so is opening a gap again once the area
// that filled it is sound.
fn RecentSave.leeway(self, is_area_sound: Bool, now: MonotonicTime) -> Leeway {
  if @is_at_fault { return :all }
  if @created_area or now >= @wait_ends { return :nothing }
  if is_area_sound { :all_but_repairs } else { :all }
}

fn RecentSave.limit_to(edit self, leeway: Leeway) {
  match leeway {
    :all => {}
    :all_but_repairs => for edit advance in @advances { advance.filled.clear() }
    :nothing => @advances.clear()
  }
}

// Each area's saves go back for one waiting period, or to the earliest that's at fault.
pub type Advances { wait: Duration, saves: Map<Text, List<RecentSave>> = Map() }

pub fn Advances.new(wait: Duration) -> Advances { Advances { wait } }

// What was known before some revisions: the stretches that had no partner and had lost none, those
// that were the banks of gaps, and the strokes of the unmatched edits.
pub data Past { single: BoxTree<Segment>, banks: BoxTree<Segment>, unmatched: Loops }

// The stretches that are back to never having had a partner, and the strokes that correct the
// revisions' own.
pub data Outcome { freed: List<Segment> = [], strokes: List<Segment> = [] }

// The atlas has just had these revisions.
pub fn Advances.follow(
  edit self,
  atlas: Atlas,
  revisions: [Revision],
  past: Past,
  now: MonotonicTime,
) -> Outcome {
  @forget_settled(now)
  renamed = @follow_renamings(revisions)
  wait_ends = now + @wait
  var outcome = Outcome {}
  for revision in revisions {
    // Most of a large edit is inland, and at fault nowhere.
    area = revision.area
    if renamed.has(area) or not (@saves.has(area) or atlas.is_loose(area)) { continue }
    add_save(edit @saves.get_or_insert(area, []), atlas, revision, past, wait_ends, edit outcome)
  }

  @pass_on(outcome.freed)
  outcome
}

fn Advances.forget_settled(edit self, now: MonotonicTime) {
  for _, edit saves in @saves {
    first = saves.find_where(save => save.is_at_fault or now < save.wait_ends)
    saves.remove_range(0, first else saves.size)
    is_area_sound = not saves.any(save => save.is_at_fault)
    for edit save in saves { save.limit_to(save.leeway(is_area_sound, now)) }
  }

  @saves.retain((_, saves) => not saves.is_empty())
}

// A stretch that's freed may still have a partner, in another advance.
fn Advances.pass_on(edit self, freed: [Segment]) {
  if freed.is_empty() { return }
  past = Past { single: BoxTree.new(copy freed), banks: BoxTree.new([]), unmatched: Loops.new([]) }
  for _, edit saves in @saves {
    for edit save in saves {
      for edit advance in save.advances { advance.note_partners(copy advance.change, past) }
    }
  }
}

// Adds a revision to its area's saves. It undoes each of their advances that it leaves no ground
// of.
fn add_save(
  edit saves: List<RecentSave>,
  atlas: Atlas,
  revision: Revision,
  past: Past,
  wait_ends: MonotonicTime,
  edit outcome: Outcome,
) {
  Division { along: outer, apart: bordered } = divided(revision.lost, past.single)
  var save = RecentSave {
    loops: revision.loops(),
    dropped: outer,
    wait_ends,
    created_area: not revision.existed,
  }

  // These loops go counterclockwise around what the area has gained in all of its recent saves.
  held = BoxTree.new(edges.net_of(saves.flat_map(earlier => copy earlier.loops) + save.loops))
  if held.items.is_empty() {
    dropped = BoxTree.new(saves.flat_map(earlier => copy earlier.dropped))
    outcome.freed.extend(divided(revision.gained, dropped).along)
  }

  changes = BoxTree.new(by_place(save.loops))

  // Borders whose ground is left bare, though an unmatched edit took it.
  bared = BoxTree.new(bordered.filter(edge => {
    past.unmatched.winding_left_of(edge) > 0 and atlas.is_bare_left_of(edge)
  }))

  for edit earlier in saves {
    for advance in earlier.advances.take() {
      if not changes.any_near(advance.change.bounds(), _ => true) {
        earlier.advances.push(advance)
      } else if edges.share_ground(advance.change.segments, held) {
        earlier.advances.push(advance.reworked(changes, bared, past, edit outcome))
      } else {
        outcome.freed.extend(advance.joined + advance.filled)
        outcome.strokes.extend(advance.correction.for_undoing())
      }
    }
  }

  for change in changes.items {
    if not edges.share_ground(change.segments, held) { continue }
    var advance = Advance { change }
    advance.note_partners(change, past)
    save.advances.push(advance)
  }

  saves.push(save)
}

// Takes later changes that leave the area with some of this ground.
fn Advance.reworked(
  take self,
  changes: BoxTree<Figure>,
  bared: BoxTree<Segment>,
  past: Past,
  edit outcome: Outcome,
) -> Advance {
  place = @change.bounds()
  changes.each_near(place, change => @note_partners(change, past))
  own_bared = divided(@change.segments.items, bared).along
  outcome.strokes.extend(@correction.double_retreats(place, changes, own_bared))
  self
}

// Loops whose bounds meet are in one place, so an area that grows all round takes only a ring.
fn by_place(loops: [Segment]) -> List<Figure> {
  clusters = edges.grouped(loops, edges.cluster_labels(loops))
  extents = clusters.map(cluster => geometry.extent(cluster))
  (index, count) = (box_tree.index(extents), extents.size)
  var places = UnionFind.new()
  for at, extent in extents {
    index.each_near(extent, other => { _ = places.union(at, other.position) })
  }

  edges.grouped(clusters, places.labels(count)).map(own => Figure.new(own.join([])))
}

fn Advance.note_partners(edit self, change: Figure, past: Past) {
  partnered = divided(divided(edges.reversed(change.segments.items), past.single).along, past.banks)
  @filled.extend(partnered.along)
  @joined.extend(partnered.apart)
}

// The parts of the segments that lie along any of the others, and the parts that don't.
fn divided(segments: [Segment], others: BoxTree<Segment>) -> Division {
  var division = Division {}
  for segment in segments {
    met = edges.meeting(segment, others)
    for part in edges.cut(segment, met) {
      edit side = if met.any(other => other.covers(part)) { division.along } else { division.apart }
      side.push(part)
    }
  }

  division
}

data Division { along: List<Segment> = [], apart: List<Segment> = [] }

// An area's saves go with it. Returns both names of each area that had any.
fn Advances.follow_renamings(edit self, revisions: [Revision]) -> Set<Text> {
  var renamed = Set<Text>()
  for former, name in new_names(revisions) {
    @saves[name] = @saves.swap_remove(former) else continue
    renamed.extend([former, name])
  }

  renamed
}

// Takes the loops of each shift that has expired. Each is kept by one advance that's in it.
pub fn Advances.keep_expired(edit self, expired: [List<Segment>]) {
  if expired.is_empty() { return }
  index = box_tree.index(expired.map(loops => geometry.extent(loops)))
  var left = expired.map(loops => BoxTree.new(loops))
  for _, edit saves in @saves {
    for edit save in reverse saves {
      for edit advance in save.advances {
        for at in index.positions_near(advance.change.bounds()) {
          edit loops = left[index.items[at].position]
          if edges.run_along(advance.change.segments.items, loops) {
            advance.correction.keep_expired(replace(edit loops, BoxTree.new([])).items)
          }
        }
      }
    }
  }
}

// Takes the strokes of the edits that a flaw was just found in. A save is at fault while any of
// those is its own, or a later save's of the same area.
pub fn Advances.note_faults(edit self, take strokes: List<Segment>) {
  if @saves.is_empty() { return }
  faulty = BoxTree.new(strokes)
  for _, edit saves in @saves {
    var is_at_fault = false
    for edit save in reverse saves {
      is_at_fault = is_at_fault or edges.run_along(save.loops, faulty)
      save.is_at_fault = is_at_fault
    }
  }
}
