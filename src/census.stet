// Gives each folder a checker of its own, and numbers the saves and the faults of them all. Like a
// checker, it reads no files and no clock. Its readings and notices name files by their paths.
import ./checker { Checker, Notice, Reading, has_warned }
import ./ledger { Fault, Save, SaveKind, is_overdue }
import ./names
import ./outline { Outline }

pub type Census {
  wait: Duration,
  pub readonly checkers: Map<Text, Checker> = Map(),  // by their folders' paths
  save_count: Int = 0,
  next_fault: Int = 1,
}

// The readings of one folder that are checked together, and those that count as saves.
data Round { readings: List<Reading> = [], saves: Map<Text, Save> = Map() }

// Takes a reading of each file, and of each folder below the watched one.
pub fn Census.new(take readings: List<Reading>, wait: Duration, now: MonotonicTime) -> Census {
  var census = Census { wait }, rounds = by_folder(readings)
  _ = rounds.get_or_insert("", Round {})
  for folder in rounds.keys().sorted() {
    var files = replace(edit rounds[folder].readings, [])
    if census.frame_of(folder) is some(outline) { files.push(frame_reading(outline)) }
    checker = Checker.new(files, folder, census.next_fault, wait, now)
    census.next_fault = checker.ledger.next_id
    census.checkers[folder] = checker
  }

  census
}

fn by_folder(take readings: List<Reading>) -> Map<Text, Round> {
  var rounds = Map<Text, Round>()
  for Reading { area: path, content, time, renamed_from } in take readings {
    (folder, area) = names.split(path)
    edit round = rounds.get_or_insert(folder, Round {})
    if area == names.itself { continue }
    former_name = renamed_from.map(from => copy names.split(from).1)
    round.readings.push(Reading { area, content, time, renamed_from: former_name })
  }

  rounds
}

// Returns none unless the folder's area has an outline, or one that stands in for it.
fn Census.frame_of(self, folder: Str) -> Outline? {
  if folder.is_empty() { return none }
  (parent, area) = names.split(names.area_of(folder))
  (try @checkers[parent].atlas.outline(area)).complement()
}

// Only a reading's save is ever dated, and the frame's is that of another.
fn frame_reading(take outline: Outline) -> Reading {
  Reading { area: names.frame, content: :drawn(outline), time: Moment.epoch() }
}

// The paths of all the areas' files, usable or not.
pub fn Census.files(self) -> List<Text> {
  @checkers
    .map((folder, checker) => checker.files().map(name => names.path_of(folder, name)))
    .join([])
}

pub fn Census.fault_count(self) -> Int {
  @checkers.map((_, checker) => checker.ledger.faults.size).sum()
}

// Takes what was saved at about the same time, in order, with one reading for each file. A renamed
// file has one for its old name too, which is in the same folder.
pub fn Census.apply(edit self, take readings: List<Reading>, now: MonotonicTime) -> List<Notice> {
  order = readings.map(reading => (copy reading.area, reading.time))
  var rounds = by_folder(readings), notices = List<Notice>()
  @number_saves(order, edit rounds)
  for (path, _) in order {
    parts = names.parts_of(path)
    if @checkers.has(parts) { _ = rounds.get_or_insert(parts, Round {}) }
  }

  // A folder comes after the one above it, which has its area.
  for folder in rounds.keys().sorted() {
    cause = area_save(folder, rounds)
    edit round = rounds[folder]
    if cause is some(save) { @add_frame(edit round, folder, save) }
    edit checker = @checkers[folder]
    checker.number_faults_from(@next_fault)
    notices.append(checker.apply(replace(edit round.readings, []), round.saves, now))
    @next_fault = checker.ledger.next_id
  }

  notices
}

fn area_save(folder: Str, rounds: Map<Text, Round>) -> Save? {
  if folder.is_empty() { return none }
  (parent, area) = names.split(names.area_of(folder))
  copy rounds.get(parent)?.saves.get(area)
}

// The frame is checked together with the parts, if this save has changed it. It's never taken away,
// so the parts are held to their area's last outline.
fn Census.add_frame(self, edit round: Round, folder: Str, save: Save) {
  outline = @frame_of(folder) else return
  if @checkers[folder].atlas.outline(names.frame) == outline { return }
  round.readings.push(frame_reading(outline))
  round.saves[names.frame] = save
}

fn Census.number_saves(edit self, order: [(Text, Moment)], edit rounds: Map<Text, Round>) {
  var kinds = Map<Text, Map<Text, SaveKind>>()
  for folder, round in rounds { kinds[folder] = @checkers[folder].save_kinds(round.readings) }
  for (path, time) in order {
    (folder, area) = names.split(path)
    kind = kinds[folder].get(area) else continue
    @save_count += 1
    rounds[folder].saves[area] = Save { number: @save_count, folder, area, kind, time }
  }
}

pub fn Census.next_due(self) -> MonotonicTime? {
  claim every _, checker in @checkers {
    every _, fault in checker.ledger.faults {
      if fault.due is some(due) { result is some(earliest) and earliest <= due }
    }
  }

  var earliest: MonotonicTime? = none
  for _, checker in @checkers {
    due = checker.ledger.next_due() else continue
    earliest = min(due, earliest else due)
  }

  earliest
}

// Warns about each fault whose wait was up by `time`.
pub fn Census.warn(edit self, time: MonotonicTime) -> List<Notice> {
  claim every notice in result {
    notice is :warning(id, fault) and (old self).has_fault(id, fault) and is_overdue(fault, time)
  }

  claim every folder, checker in old @checkers {
    every id, was in checker.ledger.faults {
      if is_overdue(was, time) {
        was.is_reported() or result.has(:warning(id, was))
      } else {
        @checkers.get(folder)?.ledger.faults.get(id) == was
      }
    }
  }

  var warnings = List<(Int, Fault)>()
  folders = @checkers.keys()
  for at, folder in folders {
    invariant every later in folders[at..] {
      identical(@checkers.get(later), (old @checkers).get(later))
    }

    invariant every (id, fault) in warnings {
      (old self).has_fault(id, fault) and is_overdue(fault, time)
    }

    invariant every done in folders[..at] {
      @checkers.get(done) is some(checker)
        and has_warned((old @checkers)[done].ledger, checker.ledger, warnings, time)
    }

    warnings.extend(@checkers[folder].warn(time))
  }

  warnings.sorted_by(((id, _)) => id).map(((id, fault)) => Notice.warning(id, fault))
}

spec fn Census.has_fault(self, id: Int, fault: Fault) -> Bool {
  any _, checker in @checkers { checker.ledger.faults.get(id) == fault }
}
