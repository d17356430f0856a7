// Why a group is only left when it's done, and why the search for the next frame ends.
part of run

import ../grid { Grid }
import ../program { Step }
import ../rule { Rule }

// Its round has begun, and hasn't changed anything yet.
spec fn Visit.is_idle(self, frame: Int) -> Bool { @round > 0 and @round_start >= frame }

// While a round is idle, it hasn't passed over a step that matches. `busy` is the one that it's in.
spec fn Visit.misses_nothing(self, frame: Int, grid: Grid, busy: Step?) -> Bool {
  not @is_idle(frame) or every step in @group.steps {
    if step.has_match(grid) { @waiting.has(step) or busy == step }
  }
}

// Each group is a step of the one before it, and none has passed over a step that matches.
spec fn are_nested(visits: [Visit], frame: Int, grid: Grid) -> Bool {
  every visit in visits { visit.round_start <= frame }
    and every depth in 1..visits.size { visits[depth].is_inside(visits[depth - 1], frame, grid) }
    and if visits.last() is some(visit) { visit.misses_nothing(frame, grid, none) }
}

spec fn Visit.is_inside(self, outer: Visit, frame: Int, grid: Grid) -> Bool {
  outer.round > 0
    and outer.group.steps.has(:group(@group))
    and (@round == 0 or @round_start >= outer.round_start)
    and outer.misses_nothing(frame, grid, :group(@group))
}

// A rule of the innermost group is inside all those around it.
proof fn outer_groups_hold(visits: [Visit], rule: Rule, from: Int) {
  require 0 <= from < visits.size
  require visits[visits.size - 1].group.holds(rule)
  require every depth in 1..visits.size {
    visits[depth - 1].group.steps.has(:group(visits[depth].group))
  }

  claim every depth in from..visits.size { visits[depth].group.holds(rule) }
  decreases visits.size - from

  if from + 1 < visits.size { outer_groups_hold(visits, rule, from + 1) }
}

// At least as many turns of the loop in `advance` as it takes to find that nothing matches here.
spec fn work(step: Step) -> Int {
  claim result >= 1

  match step {
    :rule(_) => 1
    :group(group) => 2 + group.steps.sum(inner => work(inner))
  }
}

spec fn Visit.work_left(self, frame: Int) -> Int {
  claim result >= 1

  next_round = if @is_idle(frame) { 0 } else { @group.steps.sum(step => work(step)) }
  1 + @waiting.sum(step => work(step)) + next_round
}
