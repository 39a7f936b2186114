// Takes saves and the time, and says what to report. It reads no files and no clock.
import ./area_file { Content, Problem }
import ./atlas { Atlas, Revision }
import ./blame
import ./inspection { Flaw, Inspector, areas_of }
import ./ledger { Fault, Ledger, Save, SaveKind }
import ./lineage
import ./outline { Outline }
import ./remnants { Snapshot }
import ./trades { Regrouping, Trades }

// What a file held after it was saved, created or removed.
pub data Reading { area: Text, content: Content, time: Moment }

pub type Notice = warning(id: Int, Fault) | repaired(id: Int, List<Save>) | regrouped(Regrouping)

pub type Checker {
  pub readonly atlas: Atlas,  // has each file's last usable outline
  inspector: Inspector,
  latest: Snapshot = Snapshot {},
  trades: Trades,
  pub readonly ledger: Ledger,
  unusable: Map<Text, Int> = Map(),  // the id of each unusable file's fault
  save_count: Int = 0,
}

// Faults that are already there get a waiting period too, since someone may be halfway through an
// edit.
pub fn Checker.new(take files: List<Reading>, wait: Duration, now: MonotonicTime) -> Checker {
  var outlines = Map<Text, Outline>(), ledger = Ledger.new(wait), unusable = Map<Text, Int>()
  for Reading { area, content, .. } in take files {
    match take content {
      :drawn(outline) => outlines[area] = outline
      :unusable(problem) => unusable[area] = ledger.open(:file(area, problem), [], now)
      :absent => {}
    }
  }

  var checker = Checker {
    atlas: Atlas.new(outlines),
    inspector: Inspector.new(wait),
    trades: Trades.new(wait),
    ledger,
    unusable,
  }

  _ = checker.check_borders([], Map(), now)
  checker
}

// The names of all the areas' files, usable or not.
pub fn Checker.files(self) -> Set<Text> { Set.of(@atlas.areas() + @unusable.keys()) }

// Takes files that were saved at about the same time, with one reading for each.
pub fn Checker.apply(edit self, take readings: List<Reading>, now: MonotonicTime) -> List<Notice> {
  var saves = Map<Text, Save>(), notices = List<Notice>(), outlines = List<(Text, Outline?)>()
  for Reading { area, content, time } in take readings {
    kind = @save_kind(area, content) else continue
    @save_count += 1
    save = Save { number: @save_count, area, kind, time }
    saves[area] = save
    if content is :unusable(problem) {
      @note_unusable(save, problem, now)
      continue
    }

    if @unusable.swap_remove(area) is some(id) and @ledger.close(id) {
      notices.push(:repaired(id, [save]))
    }

    outlines.push((area, if take content is :drawn(outline) { outline } else { none }))
  }

  revisions = @atlas.revise(outlines)
  if revisions.is_empty() { return notices }
  regroupings = @pair_up(revisions, saves, now)
  notices + regroupings + @check_borders(revisions, saves, now)
}

fn Checker.pair_up(
  edit self,
  revisions: [Revision],
  saves: Map<Text, Save>,
  now: MonotonicTime,
) -> List<Notice> {
  var blamed = Set<Int>()
  for _, fault in @ledger.faults { blamed.extend(fault.opened_by.map(save => save.number)) }
  @trades.forget_idle(blamed, now)
  @trades.add(revisions, saves, now).map(regrouping => Notice.regrouped(regrouping))
}

// Returns none for a save that changes nothing.
fn Checker.save_kind(self, area: Str, content: Content) -> SaveKind? {
  trouble = @unusable.get(area).map(id => copy @ledger.faults[id].trouble)
  if trouble is none and @atlas.outline(area) is none {
    return if content is :absent { none } else { :created }
  }

  match content {
    :absent => :removed
    :unusable(problem) if trouble == :file(area, problem) => none
    :drawn(outline) if trouble is none and @atlas.outline(area) == outline => none
    :unusable(_) | :drawn(_) => :changed
  }
}

fn Checker.note_unusable(edit self, save: Save, problem: Problem, now: MonotonicTime) {
  if @unusable.get(save.area) is some(id) {
    @ledger.amend(id, :file(save.area, problem), [save], now)
  } else {
    @unusable[save.area] = @ledger.open(:file(save.area, problem), [save], now)
  }
}

fn Checker.check_borders(
  edit self,
  revisions: [Revision],
  saves: Map<Text, Save>,
  now: MonotonicTime,
) -> List<Notice> {
  var open = Map<Int, List<Flaw>>()
  for id, fault in @ledger.faults {
    if fault.trouble is :border(flaws) { open[id] = flaws }
  }

  known = open.values().flat_map(flaws => flaws.map(flaw => flaw.segment))
  findings = @inspector.inspect(@atlas, revisions, known, now)
  before = replace(edit @latest, Snapshot.of(findings, @atlas, @inspector))
  left_over = remnants.find(open, before, revisions, @latest)
  traced = lineage.trace(open, @latest.findings, left_over, @atlas)

  var notices = List<Notice>()
  for id, earlier in open {
    if traced.continued.get(id) is some(flaws) {
      if flaws != earlier {
        @ledger.amend(id, :border(flaws), blame.saves_of(areas_of(earlier + flaws), saves), now)
      }
    } else if @ledger.close(id) {
      notices.push(:repaired(id, blame.saves_of(areas_of(earlier), saves)))
    }
  }

  culprits = blame.culprits(traced.opened, revisions)
  for at, finding in traced.opened {
    _ = @ledger.open(:border(finding.flaws), blame.saves_of(culprits[at], saves), now)
  }

  notices
}

// Warns about each fault whose wait was up by `time`.
pub fn Checker.warn(edit self, time: MonotonicTime) -> List<Notice> {
  @ledger.warn_all(time).sorted_by(((id, _)) => id).map(((id, fault)) => Notice.warning(id, fault))
}
