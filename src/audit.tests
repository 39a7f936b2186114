// Runs a checker beside a board of cells, and holds each fault and each notice to the rules. If the
// board has a `frame`, its other areas are the parts of t.area, which has the rest of the land.
import ./board { Board, Cell, Side, flood, reading_of, rim, sides_along }
import ./checker { Notice, Reading }
import ./flaws { FlawKind }
import ./ledger { Fault, Save, SaveKind }
import ./names { frame }
import ./session { Session, flaws_of }

const waiting_period = 30s

// One side's worth of a flaw.
data Mark { area: Text, kind: FlawKind, side: Side }

fn marks_of(fault: Fault) -> Set<Mark> {
  all = flaws_of(fault).flat_map(flaw => {
    sides_along(flaw.span).map(side => Mark { area: flaw.area, kind: flaw.kind, side })
  })

  marks = Set.of(all)
  expect marks.size == all.size and not marks.is_empty()
  marks
}

fn Mark.areas(self) -> List<Text> {
  if @kind is :overlaps(other) | :lost_partner(other) { [@area, other] } else { [@area] }
}

// What the audit knows of an open fault.
data Case { opened: Duration, opened_by: List<Save>, marks: Set<Mark>, is_warned: Bool = false }

fn Case.borders(self, cells: Set<Cell>) -> Bool { @marks.any(mark => mark.side.borders(cells)) }
fn Case.sides(self) -> Set<Side> { Set.of(@marks.map(mark => mark.side)) }
fn Case.areas(self) -> Set<Text> { Set.of(@marks.keys().flat_map(mark => mark.areas())) }

// A save, and the cells that it took or gave up.
data Change { area: Text, save: Save, cells: Set<Cell> }

pub type Audit {
  pub readonly board: Board,
  session: Session,
  save_count: Int = 0,
  cases: Map<Int, Case> = Map(),
  faulty_since: Map<Cell, Duration> = Map(),
  ever_drawn: Set<(Text, Side)> = Set(),
}

fn folder_of(board: Board) -> Str {
  if board.areas.has(frame) { "t/" } else { "" }
}

// An area's folder, and its file's name there.
fn file_of(area: Str, board: Board) -> (Text, Text) {
  if area == frame { ("", "t.area") } else { (folder_of(board), area) }
}

fn reading(area: Str, board: Board, time: Duration) -> Reading {
  (folder, name) = file_of(area, board)
  cells = if area == frame {
    board.land.difference(board.areas[area])
  } else {
    copy board.areas[area]
  }

  Reading { ..reading_of(folder + name, cells), time: Moment.epoch() + time }
}

pub fn Audit.new(board: Board) -> Audit {
  files = board.areas.keys().map(area => reading(area, board, 0s))
  var audit = Audit { board, session: Session(files, waiting_period) }
  audit.check(board, [], [])
  audit
}

pub fn Audit.has_fault(self) -> Bool { not @cases.is_empty() }
pub fn Audit.has_warned_fault(self) -> Bool { @cases.any((_, case) => case.is_warned) }

// Saves these areas together.
pub fn Audit.save(edit self, saved: Map<Text, Set<Cell>>) {
  before = copy @board
  var changes = List<Change>()
  for area, cells in saved {
    had = @board.areas.put(area, cells) else Set()
    if had == cells { continue }
    @save_count += 1
    kind: SaveKind = if had.is_empty() {
      :created
    } else if cells.is_empty() {
      :removed
    } else {
      :changed
    }

    (folder, name) = file_of(area, @board)
    save = Save {
      number: @save_count,
      folder,
      area: name,
      kind,
      time: Moment.epoch() + @session.now,
    }

    changes.push(Change { area, save, cells: had.difference(cells).union(cells.difference(had)) })
  }

  readings = saved.keys().map(area => reading(area, @board, @session.now))
  elsewhere = if folder_of(@board).is_empty() { [] } else { @session.faults().keys() }
  @session.save(@session.now, readings)
  var notices = @session.take_log().map(entry => copy entry.notice)
  notices.retain(notice => not (notice is :repaired(id, _) and elsewhere.has(id)))
  @check(before, changes, notices)
}

// Each fault's first warning comes one wait after it opened, with its coordinates and its saves.
pub fn Audit.wait(edit self, seconds: Int) {
  @session.wait(1s * seconds)
  for entry in @session.take_log() {
    :warning(id, fault) = entry.notice else panic("only warnings come with time")
    if fault.folder != folder_of(@board) { continue }
    edit case = @cases[id]
    expect marks_of(fault) == case.marks and fault.opened_by == case.opened_by
    expect (fault.reported is not none) == case.is_warned
    if not case.is_warned { expect entry.time == case.opened + waiting_period }
    case.is_warned = true
  }

  for _, case in @cases {
    expect case.is_warned == (case.opened + waiting_period <= @session.now)
  }
}

fn Audit.check(edit self, before: Board, changes: [Change], notices: [Notice]) {
  earlier = replace(edit @cases, Map())
  for id, fault in @session.faults(folder_of(@board)) {
    marks = marks_of(fault)
    @cases[id] = if earlier.get(id) is some(case) {
      Case { ..case, marks }
    } else {
      Case { opened: @session.now, opened_by: fault.opened_by, marks }
    }
  }

  @faulty_since =
    Map.of(@board.faulty().keys(), cell => (cell, @faulty_since.get(cell) else @session.now))
  for area, cells in @board.areas {
    @ever_drawn.extend(rim(cells).map(side => (copy area, side)))
  }

  @check_coordinates()
  @check_nothing_is_put_off(earlier)
  @check_repairs(earlier, changes, notices)
  for id, case in @cases {
    if earlier.get(id) is some(was) {
      @check_continued(was, case, before, changes)
    } else {
      @check_saves_named(case, before, changes)
    }
  }
}

// An outline is sound wherever a part follows it from inside.
fn Audit.is_sound(self, area: Str, side: Side) -> Bool {
  @board.is_matched(side) or (area == frame and @board.drawn_by(side.reversed()) > 0)
}

// Rules 1 and 6: the faults give just the unmatched sides of faulty cells, and say what's wrong.
fn Audit.check_coordinates(self) {
  given = Set.of(@cases.values().flat_map(case => case.marks.keys()))
  for Mark { area, kind, side } in given {
    expect @board.areas[area].has(side.left()) and not @board.areas[area].has(side.right())
    expect not @is_sound(area, side)
    if kind is :lost_partner(other) { expect @ever_drawn.has((other, side.reversed())) }

    if kind is :overlaps(other) {
      expect other != area and @board.areas[other].has(side.left())
    } else {
      expect @board.land.has(side.right()) and @board.owners(side.right()).is_empty()
    }
  }

  for area, cells in @board.areas {
    for side in rim(cells).filter(side => not @is_sound(area, side)) {
      for other in @board.owners(side.left()).filter(other => other != area) {
        expect given.has(Mark { area, kind: :overlaps(other), side })
      }
    }
  }

  // A gap's rim is given in full, with its islands.
  sides = Set.of(given.map(mark => mark.side))
  for gap in @board.patches().filter(patch => @board.owners(patch.keys()[0]).is_empty()) {
    for side in rim(gap) {
      expect sides.has(side.reversed()) or @board.owners(side.right()).is_empty()
    }
  }
}

// Rule 3: a faulty cell has a fault on its rim that's at least as old, and a flawed side stays with
// its fault.
fn Audit.check_nothing_is_put_off(self, earlier: Map<Int, Case>) {
  for patch in @board.patches() {
    since = patch.map(cell => @faulty_since[cell]).min() else panic("a patch has cells")
    expect @cases.any((_, case) => case.opened <= since and case.borders(patch))
  }

  flawed = Set.of(@cases.values().flat_map(case => case.sides().keys()))
  for id, was in earlier {
    kept = was.sides().intersection(flawed)
    if kept.is_empty() { continue }
    expect @cases.get(id) is some(case) and case.sides().has_all(kept)
    expect @cases.all((other, case) => earlier.has(other) or not case.sides().has_any(kept))
  }
}

// A repair is reported just when the fault was warned about, and names some of the latest saves.
fn Audit.check_repairs(self, earlier: Map<Int, Case>, changes: [Change], notices: [Notice]) {
  for notice in notices {
    :repaired(_, saves) = notice else continue
    expect not saves.is_empty() and saves.all(save => changes.any(change => change.save == save))
  }

  repaired = notices.filter_map(notice => if notice is :repaired(id, _) { id } else { none })
  expect repaired.sorted()
    == earlier.keys().filter(id => earlier[id].is_warned and not @cases.has(id)).sorted()
}

// Rule 2: a fault goes on only if it keeps a side or a cell, or was moved and not mended.
fn Audit.check_continued(self, was: Case, case: Case, before: Board, changes: [Change]) {
  if was.sides().has_any(case.sides()) { return }
  ground =
    Set.of(before.patches().filter(patch => was.borders(patch)).flat_map(patch => patch.keys()))
  if @board.patches().any(patch => patch.has_any(ground) and case.borders(patch)) { return }

  expect was.areas().has_any(case.areas())
  expect changes.size >= 2 or was.marks.all(mark => {
    @board.owners(mark.side.right())
      .all(area => area == mark.area or @board.areas[area].has(mark.side.left()))
  })
}

// Rule 6: a new fault names each save that spoiled a cell beside it, and none from another place.
fn Audit.check_saves_named(self, case: Case, before: Board, changes: [Change]) {
  faulty = @board.faulty()
  spoiled = faulty.difference(before.faulty())
  var disturbed = faulty.union(before.faulty()), place = Set<Cell>()
  for change in changes { disturbed.add_all(change.cells) }
  for side in case.sides() {
    for cell in [side.left(), side.right()] {
      if not place.has(cell) { place.add_all(flood(cell, disturbed, past_corners: true)) }
    }
  }

  named = changes.filter(change => case.opened_by.has(change.save))
  expect case.opened_by == named.map(change => copy change.save)
  expect named.is_empty() == changes.is_empty()
  expect named.all(change => change.cells.has_any(place))
  for change in changes {
    own = change.cells.intersection(spoiled).filter(cell => {
      @board.owners(cell).is_empty() or @board.owners(cell).has(change.area)
    })

    if case.borders(own) { expect named.has(change) }
  }
}
