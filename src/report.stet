// The wording of what's printed.
import printf
import time
import ./area_file { Problem }
import ./atlas { Atlas }
import ./box_tree { BoxTree }
import ./census { Census }
import ./checker { Notice }
import ./edges
import ./flaws { Flaw, FlawKind, areas_of }
import ./geometry { Crossing, Segment, max_written }
import ./ledger { Fault, Save }
import ./names { frame, path_of }
import ./spans { Span }
import ./trades { Regrouping }

// A heading, and indented lines below it.
pub fn text(notice: Notice, census: Census) -> Text {
  lines: List<Text> = match notice {
    :warning(id, fault) => warning_lines(id, fault, census.checkers[fault.folder].atlas)
    :repaired(id, saves) => headed("fault {id} is repaired", save_lines("by", saves))
    :regrouped(regrouping) => headed(summary(regrouping), save_lines("by", regrouping.saves))
  }

  // A file's name mustn't be able to forge a line.
  lines.map(line => printf.replace_control_chars(line)).join("\n  ") + "\n"
}

fn warning_lines(id: Int, fault: Fault, atlas: Atlas) -> List<Text> {
  title = if fault.reported is none { "fault {id}" } else { "fault {id} has changed" }
  folder = fault.folder
  var lines = List<Text>()
  match fault.trouble {
    :border(flaws) => {
      given = as_given(flaws, folder, atlas)
      areas =
        areas_of(given.map(((flaw, _)) => copy flaw)).map(area => path_of(folder, area)).sorted()
      lines.push("{title}: borders don't meet in {areas.join(", ")}")
      lines.extend(
        given.map(
          ((flaw, words)) => "{path_of(folder, flaw.area)} {ends(flaw.span.segment)} {words}"
        )
      )
    }
    :file(name, :missing) => lines.push("{title}: {folder} has no {path_of(folder, name)}")
    :file(name, problem) =>
      lines.push("{title}: {path_of(folder, name)} can't be used: {describe(problem)}")
  }

  if fault.opened_by.is_empty() { lines.push("already there at the start") }
  lines + save_lines("opened by", fault.opened_by) + save_lines("changed by", fault.changed_by)
}

fn summary(regrouping: Regrouping) -> Text {
  verb = match (regrouping.before.size, regrouping.after.size) {
    (1, 1) => "renamed"
    (1, _) => "split"
    (_, 1) => "merged"
    else => "regrouped"
  }

  "{verb}: {regrouping.before.join(", ")} into {regrouping.after.join(", ")}"
}

fn save_lines(role: Str, saves: [Save]) -> List<Text> {
  saves.map(save => {
    path = path_of(save.folder, save.area)
    "{role} save {save.number}: {path} {save.kind.name} at {time.format_ms(save.time)}"
  })
}

// Each line's flaw, and what it says is wrong. It gives a whole edge, since a flaw may end between
// whole-number points. One that overlaps is given only for that, though its rest may border a gap.
fn as_given(flaws: [Flaw], folder: Str, atlas: Atlas) -> List<(Flaw, Text)> {
  overlaps = flaws.filter(flaw => flaw.kind is :overlaps(_))
  overlapping = BoxTree.new(Set.of(overlaps.map(flaw => flaw.span.segment)).keys())
  var given = List<(Flaw, Text)>(), bare = List<Span>()
  for (area, kind), alike in flaws.group_by(flaw => (copy flaw.area, copy flaw.kind)) {
    own = BoxTree.new(alike.map(flaw => flaw.span))
    whole = if kind is :overlaps(_) {
      whole_edges(own.items, BoxTree.new([]))
    } else {
      whole_edges(own.items, overlapping)
    }

    for span in whole {
      crossed = crossings(kind, span.segment, own, atlas)
      if area == frame and crossed.is_empty() {
        bare.push(span)
      } else {
        given.push((Flaw { area, kind, span }, wrong(kind, crossed, folder)))
      }
    }
  }

  // An outline that no part crosses is given once, however many parts cover it or have left it.
  for span in whole_edges(bare, BoxTree.new([])) {
    given.push((Flaw { area: frame, kind: :borders_gap, span }, "has no part along it"))
  }

  given.sorted_by(((flaw, _)) => (path_of(folder, flaw.area), flaw.span.segment, "{flaw.kind}"))
}

// The spans' segments, without what runs along any of those that are left out.
fn whole_edges(own: [Span], left_out: BoxTree<Segment>) -> List<Span> {
  segments = BoxTree.new(Set.of(own.map(span => span.segment)).keys())
  var parts = Set<Segment>()
  for segment in segments.items {
    others = edges.meeting(segment, left_out)
    for part in edges.cut(segment, edges.meeting(segment, segments) + others) {
      if not left_out.any_near(part.bounds(), other => other.covers(part)) { parts.add(part) }
    }
  }

  spans.joined(parts.map(part => Span.of(part)))
}

// Of the segment's crossings, only those that are on the fault's `own` spans are given.
fn crossings(kind: FlawKind, segment: Segment, own: BoxTree<Span>, atlas: Atlas) -> List<Crossing> {
  :overlaps(other) = kind else return []
  outline = atlas.outline(other) else panic("it's overlapped")
  var met = Set<Segment>()
  own.each_near(segment.bounds(), span => {
    if segment.covers(span.segment) { met.extend(span.meeting(outline.edges)) }
  })

  met.keys().filter_map(edge => edge.crossing(segment)).sorted_by(found => found.nearest)
}

fn wrong(kind: FlawKind, crossed: [Crossing], folder: Str) -> Text {
  match kind {
    :borders_gap => "borders a gap"
    :lost_partner(other) => "has lost its partner in {path_of(folder, other)}"
    :overlaps(other) if crossed.is_empty() =>
      "{if other == frame { "lies outside" } else { "overlaps" }} {path_of(folder, other)}"
    :overlaps(other) =>
      "crosses {path_of(folder, other)} {crossed.map(found => place(found)).join(" and ")}"
  }
}

fn ends(segment: Segment) -> Text {
  (first, last) = segment.ends_in_order()
  "from {first} to {last}"
}

fn place(crossing: Crossing) -> Text {
  if crossing.is_exact { "at {crossing.nearest}" } else { "near {crossing.nearest}" }
}

fn describe(problem: Problem) -> Text {
  match problem {
    :missing => "it's missing"
    :unreadable(reason) => reason
    :not_a_corner(line) => "line {line} isn't two whole numbers"
    :out_of_range(line) => "line {line} has a number more than {max_written.with_commas()} from 0"
    :bad_shape(:too_few_corners) => "a ring needs at least three corners"
    :bad_shape(:crosses_itself(crossing)) => "it crosses itself {place(crossing)}"
    :bad_shape(:retraces(segment)) => "it runs along itself {ends(segment)}"
    :bad_shape(:misplaced_ring(point)) =>
      "it covers ground twice, or has a hole outside itself, at {point}"
  }
}

fn headed(take heading: Text, take lines: List<Text>) -> List<Text> {
  lines.insert(0, heading)
  lines
}
