// A plan as numbered steps for a person to follow. Step 3 makes "line 3", and so on.
must not panic

import ./passes
import ./pattern { Crease, Direction }
import ./plan { Plan }
import ./sheet { Fold, LineId, Spot, edge_count }

const edge_names: List<Text> = ["left", "right", "bottom", "top"]

// Given a direction, this has just the steps that it takes to mark those creases.
pub fn text(plan: Plan, only: Direction? = none) -> Text {
  direction = only else return describe_plan(plan, none)
  describe_plan(passes.cut_down(plan, direction), direction)
}

fn describe_plan(plan: Plan, only: Direction?) -> Text {
  var text = "The paper runs from (0, 0) at the bottom left to (1, 1) at the top right.\n"
  var number = 0

  if not plan.sheet.steps.is_empty() {
    text.add("\nMake the lines. Fold lightly, and unfold each time.\n")
  }

  for index, step in plan.sheet.steps {
    number += 1
    id = edge_count + index
    (action, is_helper) = match step {
      :fold(fold) => (describe_fold(fold), plan.is_helper(id))
      :measure(crease) if only is none or only == crease.direction =>
        ("{describe_measure(crease)}, and extend it lightly", false)
      // This crease is for the other pass, and this one just needs its line.
      :measure(crease) => (
        "Measure a line from {crease.from} to {crease.to}, and extend it lightly",
        not plan.has_marks(id),
      )
    }

    (from, to) = plan.sheet.lines[id].ends() else never
    role = if is_helper { ", a helper," } else { "" }
    text.add(
      "{number}. {action}. Line {number}{role} runs from {from.position()} to {to.position()}.\n"
    )
  }

  if plan.marks.size + plan.outright.size > 0 { text.add("\nMark the creases.\n") }
  for mark in plan.marks {
    number += 1
    span = "from {line_name(mark.from)} to {line_name(mark.to)}"
    text.add("{number}. Mark a {mark.direction.name} on {line_name(mark.line)}, {span}.\n")
  }

  for crease in plan.outright {
    number += 1
    text.add("{number}. {describe_measure(crease)}.\n")
  }

  text
}

fn describe_fold(fold: Fold) -> Text {
  match fold {
    :line_onto_line(l, m, _) => "Fold {line_name(l)} onto {line_name(m)}"
    :reflect(l, mirror) => "Fold along {line_name(mirror)}, and trace where {line_name(l)} lands"
    :perpendicular(l, p) => "Fold {line_name(l)} onto itself, through {spot_name(p)}"
    :through(p, q) => "Fold through {spot_name(p)} and {spot_name(q)}"
    :point_onto_point(p, q) => "Fold {spot_name(p)} onto {spot_name(q)}"
  }
}

fn describe_measure(crease: Crease) -> Text {
  "Measure and mark a {crease.direction.name} from {crease.from} to {crease.to}"
}

fn line_name(id: LineId) -> Text {
  if id < edge_count { "the {edge_names[id]} edge" } else { "line {id - edge_count + 1}" }
}

fn spot_name(spot: Spot) -> Text {
  (early, late) = (min(spot.one, spot.other), max(spot.one, spot.other))
  if late < edge_count { return "the {edge_names[late]} {edge_names[early]} corner" }
  if early < edge_count { return "the end of {line_name(late)} at {line_name(early)}" }
  "the crossing of lines {early - edge_count + 1} and {late - edge_count + 1}"
}
