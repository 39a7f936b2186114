// The wording of what's printed.
import printf
import time
import ./area_file { Problem }
import ./atlas { Atlas }
import ./checker { Notice }
import ./geometry { Crossing, Segment, max_coordinate }
import ./inspection { Flaw, areas_of }
import ./ledger { Fault, Save }
import ./trades { Regrouping }

// A heading, and indented lines below it.
pub fn text(notice: Notice, atlas: Atlas) -> Text {
  lines: List<Text> = match notice {
    :warning(id, fault) => warning_lines(id, fault, atlas)
    :repaired(id, saves) => headed("fault {id} is repaired", save_lines("by", saves))
    :regrouped(regrouping) => headed(summary(regrouping), save_lines("by", regrouping.saves))
  }

  // A file's name mustn't be able to forge a line.
  lines.map(line => printf.replace_control_chars(line)).join("\n  ") + "\n"
}

fn warning_lines(id: Int, fault: Fault, atlas: Atlas) -> List<Text> {
  title = if fault.reported is none { "fault {id}" } else { "fault {id} has changed" }
  var lines = List<Text>()
  match fault.trouble {
    :border(flaws) => {
      lines.push("{title}: borders don't meet in {areas_of(flaws).keys().sorted().join(", ")}")
      lines.extend(flaws.map(flaw => flaw_line(flaw, atlas)))
    }
    :file(name, problem) => lines.push("{title}: {name} can't be used: {describe(problem)}")
  }

  if fault.opened_by.is_empty() { lines.push("already there at the start") }
  lines + save_lines("opened by", fault.opened_by) + save_lines("changed by", fault.changed_by)
}

fn summary(regrouping: Regrouping) -> Text {
  verb = match (regrouping.before.size, regrouping.after.size) {
    (1, 1) => "renamed"
    (1, _) => "split"
    (_, 1) => "merged"
    else => "regrouped"
  }

  "{verb}: {regrouping.before.join(", ")} into {regrouping.after.join(", ")}"
}

fn save_lines(role: Str, saves: [Save]) -> List<Text> {
  saves.map(save => {
    "{role} save {save.number}: {save.area} {save.kind.name} at {time.format_ms(save.time)}"
  })
}

fn flaw_line(flaw: Flaw, atlas: Atlas) -> Text {
  edge = "{flaw.area} {span(flaw.segment)}"
  match flaw.kind {
    :borders_gap => "{edge} borders a gap"
    :lost_partner(other) => "{edge} has lost its partner in {other}"
    :overlaps(other) => {
      places = atlas.crossings(other, flaw.segment).map(crossing => place(crossing))
      if places.is_empty() {
        "{edge} overlaps {other}"
      } else {
        "{edge} crosses {other} {places.join(" and ")}"
      }
    }
  }
}

fn span(segment: Segment) -> Text {
  (first, last) = segment.ends_in_order()
  "from {first} to {last}"
}

fn place(crossing: Crossing) -> Text {
  if crossing.is_exact { "at {crossing.nearest}" } else { "near {crossing.nearest}" }
}

fn describe(problem: Problem) -> Text {
  match problem {
    :unreadable(reason) => reason
    :not_a_corner(line) => "line {line} isn't two whole numbers"
    :out_of_range(line) =>
      "line {line} has a number more than {max_coordinate.with_commas()} from 0"
    :bad_shape(:too_few_corners) => "a ring needs at least three corners"
    :bad_shape(:crosses_itself(crossing)) => "it crosses itself {place(crossing)}"
    :bad_shape(:retraces(segment)) => "it runs along itself {span(segment)}"
    :bad_shape(:misplaced_ring(point)) =>
      "it covers ground twice, or has a hole outside itself, at {point}"
  }
}

fn headed(take heading: Text, take lines: List<Text>) -> List<Text> {
  lines.insert(0, heading)
  lines
}
