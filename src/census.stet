// Gives each folder a checker of its own, and numbers the saves and the faults of them all. Like a
// checker, it reads no files and no clock. Its readings and notices name files by their paths.
import ./area_file { Content, Problem }
import ./checker { Checker, Notice, Reading, has_warned }
import ./ledger { Fault, Save, SaveKind, in_order, is_overdue }
import ./names
import ./outline { Outline }

pub type Census {
  wait: Duration,
  pub readonly checkers: Map<Text, Checker> = Map(),  // by their folders' paths
  save_count: Int = 0,
  next_fault: Int = 1,
}

// What was read of one folder at about the same time, and which of that counts as saves.
data Batch {
  own: Content? = none,
  is_renamed: Bool = false,
  files: List<Reading> = [],
  saves: Map<Text, Save> = Map(),
}

fn Batch.problem(self) -> Problem? {
  if @own is some(:unusable(problem)) { problem } else { none }
}

// A reading, without its content.
data Sighting { path: Text, time: Moment, is_removed_folder: Bool }

// Takes a reading of each file, and of each folder below the watched one.
pub fn Census.new(take readings: List<Reading>, wait: Duration, now: MonotonicTime) -> Census {
  var census = Census { wait }, batches = by_folder(readings)
  _ = batches.get_or_insert("", Batch {})
  for folder in batches.keys().sorted() {
    var files = replace(edit batches[folder].files, [])
    problem = batches[folder].problem()
    if problem is none and census.frame_of(folder) is some(outline) {
      files.push(frame_reading(outline))
    }

    checker = Checker.new(files, folder, census.next_fault, wait, now)
    census.next_fault = checker.ledger.next_id
    census.checkers[folder] = checker
    _ = census.set_problem(folder, names.itself, problem, [], now)
  }

  _ = census.check_for_areas(Map(), [], now)
  census
}

fn is_removed_folder(reading: Reading) -> Bool {
  names.is_folder(reading.path) and reading.content is :absent
}

fn by_folder(take readings: List<Reading>) -> Map<Text, Batch> {
  var batches = Map<Text, Batch>()
  readings.retain(reading => not is_removed_folder(reading))
  for Reading { path, content, time, renamed_from } in take readings {
    (folder, area) = names.split(path)
    edit batch = batches.get_or_insert(folder, Batch {})
    if area == names.itself {
      batch.own = content
      batch.is_renamed = renamed_from is not none
    } else {
      former_name = renamed_from.map(from => copy names.split(from).1)
      batch.files.push(Reading { path: area, content, time, renamed_from: former_name })
    }
  }

  batches
}

// Returns none unless the folder's area has an outline, or one that stands in for it.
fn Census.frame_of(self, folder: Str) -> Outline? {
  if folder.is_empty() { return none }
  (parent, area) = names.split(names.area_of(folder))
  (try @checkers[parent].atlas.outline(area)).complement()
}

// Only a reading's save is ever dated, and the frame's is that of another.
fn frame_reading(take outline: Outline) -> Reading {
  Reading { path: names.frame, content: :drawn(outline), time: Moment.epoch() }
}

// The paths of all the areas' files, usable or not.
pub fn Census.files(self) -> List<Text> {
  @checkers
    .map((folder, checker) => checker.files().map(name => names.path_of(folder, name)))
    .join([])
}

pub fn Census.fault_count(self) -> Int {
  @checkers.map((_, checker) => checker.ledger.faults.size).sum()
}

// Takes what was saved at about the same time, in order, with one reading for each file. A renamed
// file has one for its old name too, which is in the same folder.
//
// A folder has one if it's been made, renamed or removed, or if whether it can be read has changed.
// What's in it needs none for that. If it's renamed, or was removed from one that's renamed, its
// `renamed_from` is the path that it had at the last call.
pub fn Census.apply(edit self, take readings: List<Reading>, now: MonotonicTime) -> List<Notice> {
  order = readings.map(reading => Sighting {
    path: reading.path,
    time: reading.time,
    is_removed_folder: is_removed_folder(reading),
  })

  Rearranged { ended, moved } = @rearrange(readings)
  var batches = by_folder(readings), notices = List<Notice>()
  saves = @number_saves(order, edit batches, now)
  for save in saves {
    if save.area == names.itself and save.kind is :removed {
      notices.extend(ended[save.folder].map(id => Notice.repaired(id, [save])))
    }

    parts = names.parts_of(save.folder + save.area)
    if @checkers.has(parts) { _ = batches.get_or_insert(parts, Batch {}) }
  }

  for folder, renamed in moved {
    @checkers[folder].move_to(folder, batches[renamed].saves[names.itself], now)
  }

  abandoned = @abandoned_folders(batches, saves)
  for folder, _ in abandoned { _ = batches.get_or_insert(folder, Batch {}) }

  // A folder comes after the one above it, which has its area.
  for folder in batches.keys().sorted() {
    if abandoned.get(folder) is some(by) {
      notices.append(@checkers[folder].forget_borders(by, now))
    }

    causes = saves_of_whole(folder, batches)
    notices.append(@check(folder, edit batches[folder], causes, now))
  }

  notices + @check_for_areas(batches, saves, now)
}

data Rearranged {
  ended: Map<Text, List<Int>> = Map(),  // the faults that were warned about, by removed folder
  moved: Map<Text, Text> = Map(),       // for each new path, the renamed folder that it's in or is
}

fn Census.rearrange(edit self, readings: [Reading]) -> Rearranged {
  var result = Rearranged {}, changed = Map<Text, Reading>()
  for reading in readings {
    if is_removed_folder(reading) {
      result.ended[reading.path] = []
      changed[reading.renamed_from else reading.path] = reading
    } else if names.is_folder(reading.path) and reading.renamed_from is some(from) {
      changed[from] = reading
    }
  }

  if changed.is_empty() { return result }
  var new_paths = Map<Text, Text>()
  for folder, checker in @checkers {
    from = names.nearest(folder, changed) else {
      new_paths[folder] = folder
      continue
    }

    to = changed[from].path
    if is_removed_folder(changed[from]) {
      result.ended[to].extend(checker.ledger.warned_ids())
    } else {
      new_paths[folder] = to + folder[from.size..]
      result.moved[new_paths[folder]] = to
    }
  }

  @move_checkers(new_paths)
  result
}

// Drops those that have no new path. Folders may take each other's, so all leave before any
// arrives.
fn Census.move_checkers(edit self, new_paths: Map<Text, Text>) {
  // A folder's faults and outlines all go with it.
  claim every from, to in new_paths { identical(@checkers.get(to), (old @checkers).get(from)) }

  var earlier = replace(edit @checkers, Map())
  for from, to in new_paths {
    invariant every was, path in new_paths {
      if _rest.has(was) {
        identical(earlier.get(was), (old @checkers).get(was))
      } else {
        @checkers.has(path) and identical(@checkers.get(path), (old @checkers).get(was))
      }
    }

    if @checkers.has(to) { panic("no two folders have one path") }
    @checkers[to] = earlier.swap_remove(from) else panic("it had a checker")
  }
}

// Returns all the saves. Each new folder gets its checker here.
fn Census.number_saves(
  edit self,
  order: [Sighting],
  edit batches: Map<Text, Batch>,
  now: MonotonicTime,
) -> List<Save> {
  claim every folder, checker in old @checkers { identical(@checkers.get(folder), checker) }

  var kinds = Map<Text, Map<Text, SaveKind>>(), saves = List<Save>()
  for folder, batch in batches {
    is_new = not @checkers.has(folder)
    if is_new {
      @checkers[folder] = Checker.new([], folder, @next_fault, @wait, now)
    }

    kinds[folder] = @checkers[folder].save_kinds(batch.files)
    kinds[folder][names.itself] = if is_new or batch.is_renamed { :created } else { :changed }
  }

  for Sighting { path, time, is_removed_folder } in order {
    (folder, area) = names.split(path)
    kind: SaveKind = if is_removed_folder {
      :removed
    } else {
      kinds[folder].get(area) else continue
    }

    @save_count += 1
    save = Save { number: @save_count, folder, area, kind, time }
    if not is_removed_folder { batches[folder].saves[area] = save }
    saves.push(save)
  }

  saves
}

// Any save of the folder's area, and then any of the folder itself.
fn saves_of_whole(folder: Str, batches: Map<Text, Batch>) -> List<Save> {
  if folder.is_empty() { return [] }
  [names.area_of(folder), copy folder].filter_map(path => {
    (parent, name) = names.split(path)
    copy batches.get(parent)?.saves.get(name)
  })
}

// The folders that have a frame, and that these saves leave with no area file in or beside them.
// Each comes with the saves that do so. They're found before the checks, which would otherwise open
// a gap as the last parts go.
fn Census.abandoned_folders(
  self,
  batches: Map<Text, Batch>,
  saves: [Save],
) -> Map<Text, List<Save>> {
  var abandoned = Map<Text, List<Save>>()
  for folder, checker in @checkers {
    if checker.atlas.outline(names.frame) is none { continue }
    (parent, area) = names.split(names.area_of(folder))
    if not @will_have_file(parent, area, batches) {
      abandoned[folder] = saves_of_whole(folder, batches)
    }
  }

  if abandoned.is_empty() { return abandoned }
  for folder, _ in @checkers {
    if @will_be_empty(folder, batches) { continue }
    for path in names.upward(folder) { abandoned.swap_remove(path) }
  }

  for save in saves {
    for path in names.upward(save.folder) {
      if edit abandoned.get(path) is some(by) { by.push(save) }
    }
  }

  Map.of_pairs(abandoned.map((folder, by) => (copy folder, in_order(by))))
}

fn Census.will_have_file(self, folder: Str, name: Str, batches: Map<Text, Batch>) -> Bool {
  save = batches.get(folder)?.saves.get(name) else return @checkers[folder].has_file(name)
  save.kind is not :removed
}

// Its subfolders don't count. One that can't be read isn't known to be empty.
fn Census.will_be_empty(self, folder: Str, batches: Map<Text, Batch>) -> Bool {
  checker = @checkers[folder]
  was_readable = not checker.has_problem(names.itself)
  batch = batches.get(folder) else return was_readable and not checker.has_files()
  is_readable = if batch.own is none { was_readable } else { batch.problem() is none }
  files = checker.files().keys() + batch.files.map(file => copy file.path)
  is_readable and not files.any(name => @will_have_file(folder, name, batches))
}

// The frame is checked together with the parts, if one of the `causes` has changed it. It stays
// until the folder is abandoned, so the parts are held to their area's last outline.
fn Census.check(
  edit self,
  folder: Str,
  edit batch: Batch,
  causes: [Save],
  now: MonotonicTime,
) -> List<Notice> {
  var notices = List<Notice>()
  if batch.saves.get(names.itself) is some(save) {
    notices = @set_problem(folder, names.itself, batch.problem(), [save], now)
  }

  if causes.first() is some(save) and @new_frame_of(folder) is some(outline) {
    batch.files.push(frame_reading(outline))
    batch.saves[names.frame] = save
  }

  edit checker = @checkers[folder]
  checker.number_faults_from(@next_fault)
  notices.append(checker.apply(replace(edit batch.files, []), batch.saves, now))
  @next_fault = checker.ledger.next_id
  notices
}

// A folder that could never be read gets no frame, since it isn't known to be empty.
fn Census.new_frame_of(self, folder: Str) -> Outline? {
  checker = @checkers[folder]
  had = checker.atlas.outline(names.frame)
  if checker.has_problem(names.itself) and had is none and not checker.has_files() { return none }
  outline = try @frame_of(folder)
  if had == outline { none } else { outline }
}

fn Census.set_problem(
  edit self,
  folder: Str,
  name: Str,
  problem: Problem?,
  saves: [Save],
  now: MonotonicTime,
) -> List<Notice> {
  edit checker = @checkers[folder]
  checker.number_faults_from(@next_fault)
  notices = checker.set_problem(name, problem, saves, now)
  @next_fault = checker.ledger.next_id
  notices
}

// A folder that has an area file anywhere in it needs a file of its own name beside it.
fn Census.check_for_areas(
  edit self,
  batches: Map<Text, Batch>,
  saves: [Save],
  now: MonotonicTime,
) -> List<Notice> {
  var occupied = Set<Text>(), notices = List<Notice>()
  for folder, checker in @checkers {
    if checker.has_files() { occupied.extend(names.upward(folder).map(path => copy path)) }
  }

  for folder in @checkers.keys().filter(path => not path.is_empty()).sorted() {
    (parent, area) = names.split(names.area_of(folder))
    lacks_area = occupied.has(folder) and not @checkers[parent].has_file(area)
    if lacks_area == @checkers[folder].has_problem(names.frame) { continue }
    var causes = saves_of_whole(folder, batches).sorted_by(save => save.number)
    if causes.is_empty() {
      causes = saves.filter(save => save.folder.starts_with(folder))
    }

    problem: Problem? = if lacks_area { :missing } else { none }
    notices.append(@set_problem(folder, names.frame, problem, causes, now))
  }

  notices
}

pub fn Census.next_due(self) -> MonotonicTime? {
  claim every _, checker in @checkers {
    every _, fault in checker.ledger.faults {
      if fault.due is some(due) { result is some(earliest) and earliest <= due }
    }
  }

  var earliest: MonotonicTime? = none
  for _, checker in @checkers {
    due = checker.ledger.next_due() else continue
    earliest = min(due, earliest else due)
  }

  earliest
}

// Warns about each fault whose wait was up by `time`.
pub fn Census.warn(edit self, time: MonotonicTime) -> List<Notice> {
  claim every notice in result {
    notice is :warning(id, fault) and (old self).has_fault(id, fault) and is_overdue(fault, time)
  }

  claim every folder, checker in old @checkers {
    every id, was in checker.ledger.faults {
      if is_overdue(was, time) {
        was.is_reported() or result.has(:warning(id, was))
      } else {
        @checkers.get(folder)?.ledger.faults.get(id) == was
      }
    }
  }

  var warnings = List<(Int, Fault)>()
  folders = @checkers.keys()
  for at, folder in folders {
    invariant every later in folders[at..] {
      identical(@checkers.get(later), (old @checkers).get(later))
    }

    invariant every (id, fault) in warnings {
      (old self).has_fault(id, fault) and is_overdue(fault, time)
    }

    invariant every done in folders[..at] {
      @checkers.get(done) is some(checker)
        and has_warned((old @checkers)[done].ledger, checker.ledger, warnings, time)
    }

    warnings.extend(@checkers[folder].warn(time))
  }

  warnings.sorted_by(((id, _)) => id).map(((id, fault)) => Notice.warning(id, fault))
}

spec fn Census.has_fault(self, id: Int, fault: Fault) -> Bool {
  any _, checker in @checkers { checker.ledger.faults.get(id) == fault }
}
