// Takes one folder's saves and the time, and says what to report. It reads no files and no clock.
import ./area_file { Content, Problem }
import ./atlas { Atlas, Revision }
import ./blame
import ./flaws { Finding, Flaw, areas_of }
import ./history { History }
import ./inspection
import ./ledger { Fault, Ledger, Save, SaveKind, is_overdue }
import ./lineage { has_area_at_fault, has_remnant, is_found_again }
import ./names
import ./outline { Outline }
import ./remnants { Remnant, Snapshot }
import ./trades { Regrouping, Trades }

// What a file or a folder held after it was saved, created, renamed or removed. A census takes
// paths from the watched folder. A checker's are from its own, so they're just its areas' names.
pub data Reading { path: Text, content: Content, time: Moment, renamed_from: Text? = none }

// An unusable file's new name, and what's wrong with it.
data Move { to: Text, problem: Problem }

pub type Notice = warning(id: Int, Fault) | repaired(id: Int, List<Save>) | regrouped(Regrouping)

pub type Checker {
  pub readonly atlas: Atlas,  // has each file's last usable outline
  history: History,
  latest: Snapshot = Snapshot {},
  left_over: ProofOnly<List<Remnant>> = proof_only([]),  // at the latest check
  trades: Trades,
  pub readonly ledger: Ledger,
  unusable: Map<Text, Int> = Map(),  // the id of each unusable file's fault
}
  claim every name, id in @unusable { is_file_fault(@ledger, id, name) }

  // While an edge of a fault is still found flawed, or any of its ground faulty, it stays open with
  // the same deadline and the same saves. So it can't be closed and opened anew.
  claim every method except [warn] {
    every id, was in (old self).ledger.faults {
      if was.trouble is :border(flaws) and @finds_rest_of(id, flaws) {
        @ledger.faults.get(id) is some(fault) and fault.has_wait_of(was)
      }
    }
  }

spec fn Checker.finds_rest_of(self, id: Int, flaws: [Flaw]) -> Bool {
  is_found_again(flaws, @latest.findings) or has_remnant(id, @left_over)
}

spec fn is_file_fault(ledger: Ledger, id: Int, name: Str) -> Bool {
  ledger.faults.get(id) is some(fault) and fault.trouble is :file(own, _) and own == name
}

spec fn keeps_border_faults(ledger: Ledger, earlier: Ledger) -> Bool {
  every id, was in earlier.faults { was.trouble is :file(_, _) or ledger.faults.get(id) == was }
}

// Faults that are already there get a waiting period too, since someone may be halfway through an
// edit.
pub fn Checker.new(
  take files: List<Reading>,
  folder: Str,
  first_id: Int,
  wait: Duration,
  now: MonotonicTime,
) -> Checker {
  claim every _, fault in result.ledger.faults { fault.due == now + wait }

  var outlines = Map<Text, Outline>(), unusable = Map<Text, Int>()
  var ledger = Ledger.new(folder, first_id, wait)
  for Reading { path: area, content, .. } in take files {
    invariant ledger.wait == wait and every _, fault in ledger.faults { fault.due == now + wait }

    match take content {
      :drawn(outline) => outlines[area] = outline
      :unusable(problem) => unusable[area] = ledger.open(:file(area, problem), [], now)
      :absent | :listed => {}
    }
  }

  atlas = Atlas.new(outlines)
  var checker = Checker {
    history: History.new(atlas, wait, now),
    atlas,
    trades: Trades.new(wait),
    ledger,
    unusable,
  }

  _ = checker.check_borders([], Map(), now)
  checker
}

// The names of all the areas' files, usable or not.
pub fn Checker.files(self) -> Set<Text> {
  Set.of(@atlas.areas() + @unusable.keys()).filter(name => names.is_file(name))
}

pub fn Checker.has_files(self) -> Bool {
  @atlas.has_any(name => names.is_file(name)) or @unusable.any((name, _) => names.is_file(name))
}

pub fn Checker.has_problem(self, name: Str) -> Bool { @unusable.has(name) }

// The folder itself and its area's file, which is the frame's, can be at fault as a file can.
pub fn Checker.set_problem(
  edit self,
  name: Str,
  problem: Problem?,
  saves: [Save],
  now: MonotonicTime,
) -> List<Notice> {
  claim @ledger.follows(old @ledger, now) and keeps_border_faults(@ledger, old @ledger)
  claim @has_problem(name) == (problem is not none)
  claim every other, id in old @unusable {
    @unusable.get(other) == id or (other == name and problem is none)
  }

  @note_unusable(name, problem else return @note_mended(name, saves), saves, now)
  []
}

pub fn Checker.move_to(edit self, folder: Str, save: Save, now: MonotonicTime) {
  // No renaming of a folder puts off a warning, or loses a stand-in outline.
  claim identical(@atlas, old @atlas)
  claim every id, was in (old @ledger).faults {
    @ledger.faults.get(id) is some(fault)
      and fault.has_wait_of(was)
      and fault.trouble == was.trouble
  }

  @ledger.move_to(folder, save, now)
}

// For a folder that's left with nothing to compare. It forgets all its outlines and edits, as a
// restart does, and these saves repair its border faults.
pub fn Checker.forget_borders(edit self, saves: [Save], now: MonotonicTime) -> List<Notice> {
  claim @atlas.outline(names.frame) is none

  // No warning is left standing without a repair, and no other fault is touched.
  claim every id, was in (old @ledger).faults {
    if was.trouble is :border(_) {
      not @ledger.faults.has(id) and (was.reported is none or result.has(:repaired(id, saves)))
    } else {
      @ledger.faults.get(id) == was
    }
  }

  @atlas = Atlas.new(Map())
  @history = History.new(@atlas, @ledger.wait, now)
  @latest = Snapshot {}
  @left_over = proof_only([])
  @trades = Trades.new(@ledger.wait)
  var notices = List<Notice>()
  open = border_faults(@ledger)
  for id, _ in open {
    invariant every other: Int {
      is_closed = open.has(other) and not _rest.has(other)
      @ledger.faults.get(other) == if is_closed { none } else { (old @ledger).faults.get(other) }
    }

    invariant every other, _ in open {
      _rest.has(other)
        or (old @ledger).faults[other].reported is none
        or notices.has(:repaired(other, saves))
    }

    if @ledger.close(id) { notices.push(:repaired(id, saves)) }
  }

  notices
}

pub fn Checker.number_faults_from(edit self, id: Int) { @ledger.skip_to(id) }

// Takes files that were saved at about the same time, with one reading for each. A renamed file has
// one for its old name too. There's a save for each of their `save_kinds`.
pub fn Checker.apply(
  edit self,
  take readings: List<Reading>,
  saves: Map<Text, Save>,
  now: MonotonicTime,
) -> List<Notice> {
  require readings.all(
    reading => saves.has(reading.path) or @save_kind(reading.path, reading.content) is none
  )
  claim @ledger.follows(old @ledger, now)

  // Saves that change no outline change nothing at all. Those that only add or drop extra points
  // are such saves, by `outline.extra_points_keep_outline`.
  spec is_idle = every reading in old readings { (old self).already_has(reading) }
  claim if is_idle { identical(self, old self) and result.is_empty() }
  spec is_one_each = every j in 0..old readings.size {
    every i in 0..j { (old readings)[i].path != (old readings)[j].path }
  }

  claim every reading in old readings {
    if is_one_each and reading.content is :drawn(_) { @already_has(reading) }
  }

  // Whenever a shape changes, the borders are checked.
  claim after Atlas.revise(_, _) returned changed {
    changed.is_empty() or Checker.check_borders called
  }

  // An unusable file's fault stays open until the file is mended, removed or replaced, and a
  // renaming takes it along.
  spec renamed = (old self).moves(old readings)
  claim every name, id in old @unusable {
    is_mended(new_name(name, renamed), old readings)
      or is_replaced(name, renamed)
      or @unusable.get(new_name(name, renamed)) == id
  }

  moves = @moves(readings)
  stand_ins = @stand_ins(moves)
  var notices = @move_faults(moves, saves, now), outlines = List<(Text, Outline?)>()
  for at, Reading { path: area, content, .. } in take readings {
    invariant @ledger.follows(old @ledger, now) and keeps_border_faults(@ledger, old @ledger)
    invariant if is_idle {
      identical(self, old self)
        and notices.is_empty()
        and every (name, outline) in outlines { @atlas.outline(name) == outline }
    }

    invariant identical(@atlas, old @atlas)
    invariant every (name, outline) in outlines {
      any done in (old readings)[..at] {
        done.path == name and (done.content is :unusable(_) or done.outline() == outline)
      }
    }

    invariant every name, _ in @unusable {
      (old @unusable).has(name) or is_unusable(name, old readings)
    }

    invariant every done in (old readings)[..at] {
      if is_one_each and done.content is :drawn(outline) {
        not @unusable.has(done.path)
          and (@atlas.outline(done.path) == outline or outlines.any(saved => saved.0 == done.path))
      }
    }

    invariant every name, id in @unusable { is_file_fault(@ledger, id, name) }
    invariant every name, id in old @unusable {
      is_mended(new_name(name, moves), (old readings)[..at])
        or is_replaced(name, moves)
        or @unusable.get(new_name(name, moves)) == id
    }

    save = saves.get(area) else continue
    if content is :unusable(problem) {
      @note_unusable(area, problem, [save], now)
      if stand_ins.get(area) is some(outline) { outlines.push((area, outline)) }
      continue
    }

    notices.extend(@note_mended(area, [save]))
    outlines.push((area, if take content is :drawn(outline) { outline } else { none }))
  }

  revisions = @atlas.revise(outlines)
  if revisions.is_empty() { return notices }
  regroupings = @pair_up(revisions, saves, now)
  notices + regroupings + @check_borders(revisions, saves, now)
}

spec fn Reading.outline(self) -> Outline? {
  if @content is :drawn(outline) { outline } else { none }
}

spec fn Checker.already_has(self, reading: Reading) -> Bool {
  reading.content is :drawn(outline)
    and @atlas.outline(reading.path) == outline
    and not @unusable.has(reading.path)
}

spec fn is_mended(name: Str, readings: [Reading]) -> Bool {
  any reading in readings { reading.path == name and reading.content is not :unusable(_) }
}

spec fn is_unusable(name: Str, readings: [Reading]) -> Bool {
  any reading in readings { reading.path == name and reading.content is :unusable(_) }
}

spec fn new_name(name: Str, moves: Map<Text, Move>) -> Str {
  if moves.get(name) is some(move) { move.to } else { name }
}

spec fn is_taken(name: Str, moves: Map<Text, Move>) -> Bool {
  any _, move in moves { move.to == name }
}

// Whether another file was given the name that this one ends up with.
spec fn is_replaced(name: Str, moves: Map<Text, Move>) -> Bool {
  any from, move in moves { from != name and move.to == new_name(name, moves) }
}

fn Checker.pair_up(
  edit self,
  revisions: [Revision],
  saves: Map<Text, Save>,
  now: MonotonicTime,
) -> List<Notice> {
  var blamed = Set<Int>()
  for _, fault in @ledger.faults { blamed.extend(fault.opened_by.map(save => save.number)) }
  @trades.forget_idle(blamed, now)
  folder = @ledger.folder
  @trades.add(revisions.filter(revision => revision.area != names.frame), saves, now)
    .map(found => Notice.regrouped(Regrouping {
      ..found,
      before: found.before.map(area => names.path_of(folder, area)),
      after: found.after.map(area => names.path_of(folder, area)),
    }))
}

// The unusable files that were renamed, by their old names. Any other renaming is a removal and a
// new file, whose outlines match.
fn Checker.moves(self, readings: [Reading]) -> Map<Text, Move> {
  claim every reading in readings {
    if reading.renamed_from is some(from) and reading.content is :unusable(_) {
      result.has(from) or not @unusable.has(from)
    }
  }

  claim every from, move in result {
    any reading in readings {
      reading.renamed_from == from and reading.path == move.to and reading.content is :unusable(_)
    }
  }

  var moves = Map<Text, Move>()
  for reading in readings {
    (some(from), :unusable(problem)) = (reading.renamed_from, reading.content) else continue
    if @has_file(from) { moves[from] = Move { to: reading.path, problem } }
  }

  moves
}

pub fn Checker.has_file(self, area: Str) -> Bool {
  @unusable.has(area) or @atlas.outline(area) is not none
}

// The outline that stands in for a file goes where the file goes.
fn Checker.stand_ins(self, moves: Map<Text, Move>) -> Map<Text, Outline?> {
  var outlines = Map<Text, Outline?>()
  for from, _ in moves { outlines[from] = none }
  for from, move in moves { outlines[move.to] = copy @atlas.outline(from) }
  outlines
}

// The readings that count as saves. A name that a file was moved to or from no longer stands for
// the same file, even if it has the same problem.
pub fn Checker.save_kinds(self, readings: [Reading]) -> Map<Text, SaveKind> {
  claim if every reading in readings { @already_has(reading) } { result.is_empty() }
  claim every reading in readings {
    result.has(reading.path) or reading.content is not :drawn(_) or @already_has(reading)
  }

  moved = @stand_ins(@moves(readings))
  var kinds = Map<Text, SaveKind>()
  for Reading { path: area, content, .. } in readings {
    is_another = content is :unusable(_) and moved.has(area)
    kinds[area] = @save_kind(area, content) else if is_another { :changed } else { continue }
  }

  kinds
}

// Returns none for a save that changes nothing.
fn Checker.save_kind(self, area: Str, content: Content) -> SaveKind? {
  if not @has_file(area) {
    return if content is :absent { none } else { :created }
  }

  trouble = @unusable.get(area).map(id => copy @ledger.faults[id].trouble)
  match content {
    :absent | :listed => :removed
    :unusable(problem) if trouble == :file(area, problem) => none
    :drawn(outline) if trouble is none and @atlas.outline(area) == outline => none
    :unusable(_) | :drawn(_) => :changed
  }
}

// Files may take each other's names, so all the faults leave before any arrives.
fn Checker.move_faults(
  edit self,
  moves: Map<Text, Move>,
  saves: Map<Text, Save>,
  now: MonotonicTime,
) -> List<Notice> {
  claim @ledger.follows(old @ledger, now) and keeps_border_faults(@ledger, old @ledger)
  claim if moves.is_empty() { identical(self, old self) and result.is_empty() }
  claim every name, _ in @unusable { (old @unusable).has(name) or is_taken(name, moves) }
  claim every name, id in old @unusable {
    is_replaced(name, moves) or @unusable.get(new_name(name, moves)) == id
  }

  if moves.is_empty() { return [] }
  earlier = copy @unusable
  @unusable.retain((name, _) => not moves.has(name))
  var notices = List<Notice>()
  for from, Move { to, problem } in moves {
    invariant @ledger.follows(old @ledger, now) and keeps_border_faults(@ledger, old @ledger)
    invariant every name, id in @unusable { is_file_fault(@ledger, id, name) }
    invariant every name, _ in @unusable { earlier.has(name) or is_taken(name, moves) }
    invariant every name, id in earlier {
      if _rest.has(name) {
        is_file_fault(@ledger, id, name) and @unusable.get(name) != id
      } else {
        is_replaced(name, moves) or @unusable.get(new_name(name, moves)) == id
      }
    }

    // A fault that's still under the new name is of a file that's gone.
    notices.extend(@note_mended(to, [saves[to]]))
    id = earlier.get(from) else continue
    @ledger.amend(id, :file(to, problem), [saves[to]], now)
    @unusable[to] = id
  }

  notices
}

fn Checker.note_unusable(
  edit self,
  name: Str,
  problem: Problem,
  saves: [Save],
  now: MonotonicTime,
) {
  claim @unusable.has(name)
  claim @ledger.follows(old @ledger, now) and keeps_border_faults(@ledger, old @ledger)
  claim every other, id in old @unusable { @unusable.get(other) == id }

  if @unusable.get(name) is some(id) {
    @ledger.amend(id, :file(name, problem), saves, now)
  } else {
    @unusable[name] = @ledger.open(:file(name, problem), saves, now)
  }
}

fn Checker.note_mended(edit self, name: Str, saves: [Save]) -> List<Notice> {
  claim if (old @unusable).get(name) is some(id) { not @ledger.faults.has(id) }
  claim keeps_border_faults(@ledger, old @ledger)

  id = @unusable.swap_remove(name) else return []
  if @ledger.close(id) { [:repaired(id, saves)] } else { [] }
}

fn Checker.check_borders(
  edit self,
  revisions: [Revision],
  saves: Map<Text, Save>,
  now: MonotonicTime,
) -> List<Notice> {
  claim @ledger.follows(old @ledger, now)

  // A fault with nothing left is closed, unless one of its areas is still at fault.
  claim every id, was in (old @ledger).faults {
    if was.trouble is :border(flaws) and @ledger.faults.has(id) {
      @finds_rest_of(id, flaws) or has_area_at_fault(flaws, @latest.findings)
    }
  }

  open = border_faults(@ledger)
  findings = inspection.inspect(edit @history, @atlas, revisions, open.values().join([]), now)
  before = replace(edit @latest, Snapshot.of(findings, @atlas, @history))
  left_over = remnants.find(open, before, revisions, @latest)
  @left_over = proof_only(left_over)
  traced = lineage.trace(open, @latest.findings, left_over, @atlas, revisions)

  notices = carry_on(edit @ledger, open, traced.continued, saves, now)
  open_all(edit @ledger, traced.opened, blame.culprits(traced.opened, revisions), saves, now)
  notices
}

fn border_faults(ledger: Ledger) -> Map<Int, List<Flaw>> {
  claim every id, flaws in result { ledger.faults.get(id)?.trouble == :border(flaws) }
  claim every id, fault in ledger.faults {
    if fault.trouble is :border(flaws) { result.get(id) == flaws }
  }

  var open = Map<Int, List<Flaw>>()
  for id, fault in ledger.faults {
    if fault.trouble is :border(flaws) { open[id] = flaws }
  }

  open
}

// Amends the `open` faults that are continued, and closes the others.
fn carry_on(
  edit ledger: Ledger,
  open: Map<Int, List<Flaw>>,
  continued: Map<Int, List<Flaw>>,
  saves: Map<Text, Save>,
  now: MonotonicTime,
) -> List<Notice> {
  proved require every id, flaws in open { ledger.faults.get(id)?.trouble == :border(flaws) }
  claim ledger.follows(old ledger, now)
  claim every id, _ in open { is_carried_on(ledger.faults.get(id), continued.get(id)) }
  claim every id: Int {
    open.has(id) or ledger.faults.get(id) == (old ledger).faults.get(id)
  }

  var notices = List<Notice>()
  for id, earlier in open {
    invariant every other: Int {
      if open.has(other) and not _rest.has(other) {
        is_carried_on(ledger.faults.get(other), continued.get(other))
      } else {
        ledger.faults.get(other) == (old ledger).faults.get(other)
      }
    }

    if continued.get(id) is some(flaws) {
      if flaws != earlier {
        ledger.amend(id, :border(flaws), blame.saves_of(areas_of(earlier + flaws), saves), now)
      }
    } else if ledger.close(id) {
      notices.push(:repaired(id, blame.saves_of(areas_of(earlier), saves)))
    }
  }

  notices
}

// No change to a fault is left out of the ledger, which would keep it from being warned about.
spec fn is_carried_on(fault: Fault?, continued: List<Flaw>?) -> Bool {
  if continued is some(flaws) { fault?.trouble == :border(flaws) } else { fault is none }
}

fn open_all(
  edit ledger: Ledger,
  opened: [Finding],
  culprits: [Set<Text>],
  saves: Map<Text, Save>,
  now: MonotonicTime,
) {
  claim ledger.follows(old ledger, now) and ledger.adds_to(old ledger)
  claim every finding in opened { is_waiting(finding, ledger, now) }

  for at, finding in opened {
    _ = ledger.open(:border(finding.flaws), blame.saves_of(culprits[at], saves), now)
  }
}

spec fn is_waiting(finding: Finding, ledger: Ledger, now: MonotonicTime) -> Bool {
  any id: Int {
    ledger.faults.get(id) is some(fault)
      and fault.trouble == :border(finding.flaws)
      and fault.due == now + ledger.wait
  }
}

pub fn Checker.warn(edit self, time: MonotonicTime) -> List<(Int, Fault)> {
  claim has_warned(old @ledger, @ledger, result, time)
  claim every (id, fault) in result {
    (old @ledger).faults.get(id) == fault and is_overdue(fault, time)
  }

  @ledger.warn_all(time)
}

// Each fault whose time was up is among the warnings, unless it's the same as at its last one. The
// others go on waiting as they were.
pub spec fn has_warned(
  earlier: Ledger,
  later: Ledger,
  warnings: [(Int, Fault)],
  time: MonotonicTime,
) -> Bool {
  every id, was in earlier.faults {
    if is_overdue(was, time) {
      was.is_reported() or warnings.has((id, was))
    } else {
      later.faults.get(id) == was
    }
  }
}
