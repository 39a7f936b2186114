// Pairs up the saves of a split or a merger: saves that together leave the same ground covered, by
// different files.
import graph { UnionFind }
import ./atlas { Revision }
import ./box_tree
import ./edges
import ./geometry { Bounded, Segment }
import ./ledger { Save }

// The ground of the areas `before` is now exactly that of the areas `after`.
pub data Regrouping { before: List<Text>, after: List<Text>, saves: List<Save> }

data Step { save: Save, existed: Bool, exists: Bool }

// Saves that pass ground among areas. `balance` goes around what isn't accounted for yet.
data Trade { steps: List<Step>, balance: List<Segment>, latest: MonotonicTime }

pub type Trades { wait: Duration, unfinished: List<Trade> = [] }

pub fn Trades.new(wait: Duration) -> Trades { Trades { wait } }

// Gives up on trades that have been idle for a waiting period, unless one of their saves is
// numbered among the `blamed`, whose faults still await the other half.
pub fn Trades.forget_idle(edit self, blamed: Set<Int>, now: MonotonicTime) {
  wait = @wait
  @unfinished.retain(trade => {
    now < trade.latest + wait or trade.steps.any(step => blamed.has(step.save.number))
  })
}

// Returns the regroupings that these revisions complete. `saves` has each revised area's save.
pub fn Trades.add(
  edit self,
  revisions: [Revision],
  saves: Map<Text, Save>,
  now: MonotonicTime,
) -> List<Regrouping> {
  latest = revisions.map(revision => {
    step = Step { save: saves[revision.area], existed: revision.existed, exists: revision.exists }
    Trade { steps: [step], balance: revision.loops(), latest: now }
  })

  // Saves that are complete among themselves needn't wait for an unfinished edit next door.
  earlier = replace(edit @unfinished, [])
  completed = @settle(latest)
  completed + @settle(earlier + replace(edit @unfinished, []))
}

fn Trades.settle(edit self, take trades: List<Trade>) -> List<Regrouping> {
  var completed = List<Regrouping>()
  for trade in combined(trades) {
    if not trade.balance.is_empty() {
      @unfinished.push(trade)
    } else if regrouping(trade.steps) is some(found) {
      completed.push(found)
    }
  }

  completed
}

// Combines the trades in which one undoes some of another's change.
fn combined(take trades: List<Trade>) -> List<Trade> {
  labels = partner_labels(trades)
  var groups = Map<Size, Trade>()
  for at, trade in trades {
    edit group =
      groups.get_or_insert(labels[at], Trade { steps: [], balance: [], latest: trade.latest })
    group.steps.extend(trade.steps)
    group.balance.extend(trade.balance)
    group.latest = max(group.latest, trade.latest)
  }

  groups.map((_, group) => Trade { ..group, balance: edges.net_of(group.balance) })
}

fn partner_labels(trades: [Trade]) -> List<Size> {
  var segments = List<Segment>(), owners = List<Size>()
  for at, trade in trades {
    segments.extend(trade.balance)
    owners.grow_by(trade.balance.size, at)
  }

  index = box_tree.index(segments)
  var partners = UnionFind.new()
  for at, segment in segments {
    index.each_near(segment.bounds(), other => {
      if segments[other.position].runs_against(segment) {
        _ = partners.union(owners[at], owners[other.position])
      }
    })
  }

  partners.labels(trades.size)
}

// Returns none if the same areas are left, as when a border has only moved.
fn regrouping(steps: [Step]) -> Regrouping? {
  in_order = steps.sorted_by(step => step.save.number)
  var before = List<Text>(), after = List<Text>()
  for area, own in in_order.group_by(step => copy step.save.area) {
    if own[0].existed { before.push(area) }
    if own[own.size - 1].exists { after.push(area) }
  }

  if before == after { return none }
  Regrouping {
    before: before.sorted(),
    after: after.sorted(),
    saves: in_order.map(step => copy step.save),
  }
}
