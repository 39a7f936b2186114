// One folder's open faults, and when to warn about each.
import ./area_file { Problem }
import ./flaws { Flaw }

pub type SaveKind = created | changed | removed

// Saves are numbered from 1, in the order that they were seen. `folder` is where the file was then.
pub data Save { number: Int, folder: Text = "", area: Text, kind: SaveKind, time: Moment }

// Gives each save once.
pub fn in_order(take saves: List<Save>) -> List<Save> {
  saves.sort_by(save => save.number)
  saves.dedup()
  saves
}

pub type Trouble = border(List<Flaw>) | file(name: Text, problem: Problem)

// Whether the same things are wrong in just the same places. The edges that they're part of may
// have been cut or lengthened elsewhere.
spec fn is_unchanged(was: Trouble, now: Trouble) -> Bool {
  (:border(earlier), :border(later)) = (was, now) else return was == now
  earlier.size == later.size and every at in 0..earlier.size {
    earlier[at].area == later[at].area
      and earlier[at].kind == later[at].kind
      and earlier[at].span.from == later[at].span.from
      and earlier[at].span.to == later[at].span.to
  }
}

fn Trouble.is_same_as(self, other: Trouble) -> Bool {
  claim result == is_unchanged(self, other)

  (:border(own), :border(others)) = (self, other) else return self == other
  if own.size != others.size { return false }
  for at, flaw in own {
    if flaw.gist() != others[at].gist() { return false }
  }

  true
}

pub data Fault {
  folder: Text,
  trouble: Trouble,
  opened_by: List<Save>,        // empty if it was there at the start
  changed_by: List<Save> = [],  // since it was opened or last warned about
  due: MonotonicTime?,          // none once it's been warned about, until it changes
  reported: Warned? = none,
}

// What a fault's last warning said.
pub data Warned { folder: Text, trouble: Trouble }

// Whether it's been warned about, and hasn't changed since.
pub spec fn Fault.is_reported(self) -> Bool {
  @reported is some(last) and last.folder == @folder and is_unchanged(last.trouble, @trouble)
}

fn Fault.needs_warning(self) -> Bool {
  claim result == not @is_reported()

  not (@reported is some(last) and last.folder == @folder and last.trouble.is_same_as(@trouble))
}

pub type Ledger {
  pub readonly folder: Text,
  pub readonly wait: Duration,
  pub readonly faults: Map<Int, Fault> = Map(),
  pub readonly next_id: Int,
}
  claim every id, _ in @faults { id < @next_id }

  // No fault is left with neither a warning nor a deadline for one.
  claim every _, fault in @faults { fault.due is not none or fault.is_reported() }

  // Only a warning ends a fault's wait, and nothing moves its deadline or rewrites its origin.
  claim every method except [warn, warn_all] {
    every id, was in (old self).faults {
      if @faults.get(id) is some(fault) { fault.has_wait_of(was) }
    }
  }

// Since `earlier`, no fault has had its wait or its origin changed, and each new one has a whole
// wait from `now`.
pub spec fn Ledger.follows(self, earlier: Ledger, now: MonotonicTime) -> Bool {
  @wait == earlier.wait and @next_id >= earlier.next_id and every id, fault in @faults {
    if id < earlier.next_id {
      earlier.faults.get(id) is some(was) and fault.has_wait_of(was)
    } else {
      fault.due == now + @wait and fault.reported is none
    }
  }
}

// Since `earlier`, faults have only been opened.
pub spec fn Ledger.adds_to(self, earlier: Ledger) -> Bool {
  every id: Int {
    id >= earlier.next_id or @faults.get(id) == earlier.faults.get(id)
  }
}

pub spec fn Fault.has_wait_of(self, was: Fault) -> Bool {
  @opened_by == was.opened_by and @reported == was.reported and (was.due is none or @due == was.due)
}

pub fn Ledger.new(folder: Str, first_id: Int, wait: Duration) -> Ledger {
  Ledger { folder, wait, next_id: first_id }
}

// Passes over the numbers that other folders' faults have taken.
pub fn Ledger.skip_to(edit self, id: Int) {
  require id >= @next_id

  @next_id = id
}

pub fn Ledger.open(edit self, take trouble: Trouble, saves: [Save], now: MonotonicTime) -> Int {
  claim @follows(old self, now)
  claim not (old @faults).has(result)
  claim @faults.get(result) is some(fault)
    and fault.due == now + @wait
    and fault.reported is none
    and fault.opened_by == saves
    and fault.trouble == old trouble
  claim every id: Int { id == result or @faults.get(id) == (old @faults).get(id) }

  id = @next_id
  @next_id += 1
  @faults[id] = Fault { folder: @folder, trouble, opened_by: saves, due: now + @wait }
  id
}

// Records what an open fault looks like now. If it's been warned about, a change starts a wait for
// another warning, since the old one's coordinates are out of date.
pub fn Ledger.amend(edit self, id: Int, take trouble: Trouble, saves: [Save], now: MonotonicTime) {
  require @faults.has(id)
  claim @follows(old self, now)
  claim @faults.get(id) is some(fault) and fault.trouble == old trouble
  claim (old @faults)[id].due is not none
    or is_unchanged((old @faults)[id].trouble, old trouble)
    or @faults[id].due == now + @wait
  claim every other: Int {
    other == id or @faults.get(other) == (old @faults).get(other)
  }

  edit fault = @faults[id]
  is_changed = not fault.trouble.is_same_as(trouble)
  fault.trouble = trouble
  if is_changed { fault.note_change(saves, now + @wait) }
}

fn Fault.note_change(edit self, saves: [Save], due: MonotonicTime) {
  @changed_by = in_order(@changed_by + saves)
  if @due is none { @due = due }
}

// A folder that's renamed keeps its faults. Their files' paths change, and so the faults do.
pub fn Ledger.move_to(edit self, folder: Str, save: Save, now: MonotonicTime) {
  claim @follows(old self, now)
  claim every id, was in old @faults {
    @faults.get(id) is some(fault) and fault.trouble == was.trouble and fault.folder == folder
  }

  @folder = folder
  for id in @faults.keys() {
    edit fault = @faults[id]
    fault.folder = folder
    fault.note_change([save], now + @wait)
  }
}

pub fn Ledger.warned_ids(self) -> List<Int> {
  @faults.keys().filter(id => @faults[id].reported is not none).sorted()
}

// Forgets a repaired fault, and returns whether it had been warned about.
pub fn Ledger.close(edit self, id: Int) -> Bool {
  claim not @faults.has(id)
  claim result == ((old @faults).get(id) is some(fault) and fault.reported is not none)
  claim every other: Int {
    other == id or @faults.get(other) == (old @faults).get(other)
  }

  @faults.swap_remove(id)?.reported is not none
}

// Ends the wait of a fault whose time is up, and returns it as it was, to be warned about. A fault
// that's back to what its last warning said needs no other.
fn Ledger.warn(edit self, id: Int, now: MonotonicTime) -> Fault? {
  require @faults.has(id)
  spec was = (old @faults)[id]
  spec is_due = is_overdue(was, now)
  claim result == if is_due and not was.is_reported() { was } else { none }
  claim if not is_due { @faults.get(id) == was }
  claim @faults.get(id) is some(fault)
    and fault.opened_by == was.opened_by
    and (not is_due
      or (fault.due is none
        and fault.reported?.trouble == was.trouble
        and fault.reported?.folder == was.folder))
  claim every other: Int {
    other == id or @faults.get(other) == (old @faults).get(other)
  }

  edit fault = @faults[id]
  if not (fault.due is some(due) and due <= now) { return none }
  warning = if fault.needs_warning() { copy fault } else { none }
  fault.reported = Warned { folder: fault.folder, trouble: fault.trouble }
  fault.changed_by.clear()
  fault.due = none
  warning
}

pub fn Ledger.warn_all(edit self, now: MonotonicTime) -> List<(Int, Fault)> {
  // Nobody is warned early, or about a fault that's been repaired.
  claim every (id, fault) in result { (old @faults).get(id) == fault and is_overdue(fault, now) }

  // No lasting fault is passed over, and the others go on waiting as they were.
  claim every id, was in old @faults {
    if is_overdue(was, now) {
      was.is_reported() or result.has((id, was))
    } else {
      @faults.get(id) == was
    }
  }

  var warnings = List<(Int, Fault)>()
  ids = @faults.keys()
  for at, id in ids {
    invariant every later in ids[at..] { @faults.get(later) == (old @faults).get(later) }

    if @warn(id, now) is some(fault) { warnings.push((id, fault)) }
  }

  warnings
}

pub spec fn is_overdue(fault: Fault, now: MonotonicTime) -> Bool {
  fault.due is some(due) and due <= now
}

pub fn Ledger.next_due(self) -> MonotonicTime? {
  claim every _, fault in @faults {
    if fault.due is some(due) { result is some(earliest) and earliest <= due }
  }

  var earliest: MonotonicTime? = none
  for _, fault in @faults {
    if fault.due is some(due) and not (earliest is some(time) and time <= due) { earliest = due }
  }

  earliest
}
