// Pairs up the saves of a split or a merger: saves that together leave the same ground covered, by
// different files.
import graph { UnionFind }
import ./atlas { Revision }
import ./box_tree
import ./edges
import ./geometry { Point, Segment }
import ./ledger { Save }

// The ground of the areas `before` is now exactly that of the areas `after`.
pub data Regrouping { before: List<Text>, after: List<Text>, saves: List<Save> }

data Step { save: Save, existed: Bool, exists: Bool }

// Saves that were checked together, the loops around what they changed, and twice the net ground
// that those take.
data Round { steps: List<Step>, loops: List<Segment>, gain: i128 }

fn Round.new(take steps: List<Step>, take loops: List<Segment>) -> Round {
  var gain: i128 = 0
  for edge in loops {
    gain += i128(edge.from.x) * edge.to.y - i128(edge.to.x) * edge.from.y
  }

  Round { steps, loops, gain }
}

// Saves that pass ground among areas. `balance` goes around what isn't accounted for yet.
data Trade { rounds: List<Round>, balance: List<Segment>, latest: MonotonicTime }

fn Trade.steps(self) -> List<Step> { steps_of(@rounds) }

fn steps_of(rounds: [Round]) -> List<Step> { rounds.flat_map(round => copy round.steps) }

pub type Trades { wait: Duration, unfinished: List<Trade> = [] }

pub fn Trades.new(wait: Duration) -> Trades { Trades { wait } }

// Gives up on trades that have been idle for a waiting period, unless one of their saves is
// numbered among the `blamed`, whose faults still await the other half.
pub fn Trades.forget_idle(edit self, blamed: Set<Int>, now: MonotonicTime) {
  wait = @wait
  @unfinished.retain(trade => {
    now < trade.latest + wait or trade.steps().any(step => blamed.has(step.save.number))
  })
}

// Returns the regroupings that these revisions complete. `saves` has each revised area's save.
pub fn Trades.add(
  edit self,
  revisions: [Revision],
  saves: Map<Text, Save>,
  now: MonotonicTime,
) -> List<Regrouping> {
  singles = revisions.map(revision => {
    step = Step { save: saves[revision.area], existed: revision.existed, exists: revision.exists }
    Trade { rounds: [Round.new([step], [])], balance: revision.loops(), latest: now }
  })

  // Saves that are complete among themselves needn't wait for an unfinished edit next door.
  var at_once = List<List<Step>>(), in_turn = List<List<Step>>()
  for trade in combined(singles) {
    if trade.balance.is_empty() {
      at_once.push(trade.steps())
    } else {
      @unfinished.push(Trade { ..trade, rounds: [Round.new(trade.steps(), trade.balance)] })
    }
  }

  completed = @complete(at_once)
  @unfinished = combined(replace(edit @unfinished, []))
  for edit trade in @unfinished {
    if trade.balance.is_empty() {
      in_turn.push(trade.steps())
    } else if trade.latest == now and trade.finish_latest() is some(steps) {
      in_turn.push(steps)
    }
  }

  @unfinished.retain(trade => not trade.balance.is_empty())
  completed + @complete(in_turn)
}

// Takes the steps of each finished trade. An unfinished one has to know if its areas are regrouped.
fn Trades.complete(edit self, finished: [List<Step>]) -> List<Regrouping> {
  var completed = List<Regrouping>(), by_area = Map<Text, Int>()
  for at, steps in finished {
    completed.push(regrouping(steps) else continue)
    for step in steps { by_area[step.save.area] = at }
  }

  for edit trade in @unfinished {
    for at in Set.of(trade.steps().filter_map(step => copy by_area.get(step.save.area))) {
      trade.rounds.push(Round.new(finished[at], []))
    }
  }

  completed
}

// The latest rounds may be complete among themselves, as when a split follows an edit to the outer
// edge, which has no other half. Those become one round, and this returns their steps.
fn Trade.finish_latest(edit self) -> List<Step>? {
  @rounds.sort_by(round => round.steps[0].save.number)
  var gain: i128 = 0, has_loops = false, ends = Ends {}, counted = @rounds.size
  for first in reverse 0..@rounds.size {
    gain += @rounds[first].gain
    has_loops = has_loops or not @rounds[first].loops.is_empty()
    if gain != 0 or not has_loops { continue }
    for round in @rounds[first..counted] { ends.add(round.loops) }
    counted = first
    if ends.counts.is_empty() {
      steps = steps_of(@rounds.split_off(first))
      @rounds.push(Round.new(steps, []))
      return steps
    }
  }

  none
}

// How many more segments start than end at each point, along each line through it. That's 0 for all
// of them just if the segments cancel out, so each needs to be looked at only once.
data Ends { counts: Map<(Point, Int, Int), Int> = Map() }

fn Ends.add(edit self, segments: [Segment]) {
  for segment in segments {
    (first, last) = segment.ends_in_order()
    (run, rise) = (last.x - first.x, last.y - first.y)
    steps = run.gcd(rise)
    for (point, count) in [(segment.from, 1), (segment.to, -1)] {
      key = (point, run / steps, rise / steps)
      @counts.get_or_insert(key, 0) += count
      if @counts[key] == 0 { @counts.swap_remove(key) }
    }
  }
}

// Combines the trades in which one undoes some of another's change.
fn combined(take trades: List<Trade>) -> List<Trade> {
  labels = partner_labels(trades)
  var groups = Map<Size, Trade>()
  for at, trade in trades {
    edit group =
      groups.get_or_insert(labels[at], Trade { rounds: [], balance: [], latest: trade.latest })
    group.rounds.extend(trade.rounds)
    group.balance.extend(trade.balance)
    group.latest = max(group.latest, trade.latest)
  }

  groups.map((_, group) => Trade { ..group, balance: edges.net_of(group.balance) })
}

fn partner_labels(trades: [Trade]) -> List<Size> {
  var segments = List<Segment>(), owners = List<Size>()
  for at, trade in trades {
    segments.extend(trade.balance)
    owners.grow_by(trade.balance.size, at)
  }

  index = box_tree.index(segments)
  var partners = UnionFind.new()
  for at, segment in segments {
    index.each_near(segment.bounds(), other => {
      if segments[other.position].runs_against(segment) {
        _ = partners.union(owners[at], owners[other.position])
      }
    })
  }

  partners.labels(trades.size)
}

// Returns none if the same areas are left, as when a border has only moved.
fn regrouping(steps: [Step]) -> Regrouping? {
  var in_order = steps.sorted_by(step => step.save.number)
  in_order.dedup()
  var before = List<Text>(), after = List<Text>()
  for area, own in in_order.group_by(step => copy step.save.area) {
    if own[0].existed { before.push(area) }
    if own[own.size - 1].exists { after.push(area) }
  }

  if before == after { return none }
  Regrouping {
    before: before.sorted(),
    after: after.sorted(),
    saves: in_order.map(step => copy step.save),
  }
}
