// Finds what's left of each fault's ground after some saves.
import ./atlas { Atlas, Revision }
import ./box_tree { BoxTree }
import ./flaws { Finding, Flaw }
import ./geometry { Bounds }
import ./ground { Ground, Patch, Terrain }
import ./history { History }

// A patch of faulty ground, some of which was this fault's before the latest saves.
pub data Remnant { fault: Int, rim: List<Flaw> }

// What one check found.
pub data Snapshot { findings: List<Finding> = [], terrain: Terrain = Terrain {} }

pub fn Snapshot.of(take findings: List<Finding>, atlas: Atlas, history: History) -> Snapshot {
  claim result.findings == old findings

  if findings.is_empty() { return Snapshot {} }
  terrain = Terrain { contours: atlas.contours(), given_up: history.faulty_shifts() }
  Snapshot { findings, terrain }
}

fn Snapshot.places(self) -> List<Bounds> {
  @findings.map(finding => geometry.extent(finding.flaws))
    + @terrain.given_up.map(loops => geometry.extent(loops))
}

// The places that were faulty, were changed, and are still faulty. Most saves have none.
fn reworked_places(before: Snapshot, revisions: [Revision], after: Snapshot) -> List<Bounds> {
  if before.findings.is_empty() or after.findings.is_empty() { return [] }
  changed = BoxTree.new(revisions.map(revision => geometry.extent(revision.loops())))
  faulty = BoxTree.new(after.places())
  before.places().filter(place => {
    changed.any_near(place, _ => true) and faulty.any_near(place, _ => true)
  })
}

// `open` has each fault's flaws before the revisions, and an older fault has a lower id. A patch
// was the ground of the oldest fault on its rim.
pub fn find(
  open: Map<Int, List<Flaw>>,
  before: Snapshot,
  revisions: [Revision],
  after: Snapshot,
) -> List<Remnant> {
  places = reworked_places(before, revisions, after)
  if places.is_empty() { return [] }

  // A gap that opens onto the outside may have been widened until its banks are clear of its place.
  reworked = BoxTree.new(copy places)
  widened = after.terrain.given_up
    .map(loops => geometry.extent(loops))
    .filter(place => reworked.any_near(place, _ => true))
  (earlier, later) =
    (Ground.new(before.terrain, places), Ground.new(after.terrain, places + widened))

  var owners = Map<Patch, Int>(), rims = Map<Patch, List<Flaw>>()
  for fault, flaws in open {
    for patch in flaws.flat_map(flaw => earlier.patches_beside(flaw.span).keys()) {
      owners[patch] = min(fault, owners.get(patch) else fault)
    }
  }

  for flaw in after.findings.flat_map(finding => finding.flaws) {
    for patch in later.patches_beside(flaw.span) { rims.get_or_insert(patch, []).push(flaw) }
  }

  earlier.shared_with(later).filter_map(((was, now)) => {
    Remnant { fault: try owners.get(was), rim: try rims.get(now) }
  })
}
