// Runs a program one frame at a time. A Run is a plain value, so a copy of it resumes from the same
// frame, and a program that never ends can still be watched.
part proofs/run

import random
import ./grid { Grid }
import ./matching { Patch }
import ./picture { Picture }
import ./program { Group, Program, Step }
import ./rewrite
import ./rule { Rule }

// How a frame was made from the one before.
pub data Change { rule: Frozen<Rule>, patches: List<Patch>, previous: Picture }

// Each of these cells that changed was written by one of the patches.
pub spec fn Change.explains(self, cells: Picture) -> Bool {
  rewrite.explains(@rule.value, @patches, @previous, cells)
}

// The grids look different, and this says just how one became the other: by one application of one
// rule.
pub spec fn Change.turns(self, from: Grid, to: Grid) -> Bool {
  to.cells != from.cells
    and @previous == from.cells
    and rewrite.is_application(@rule.value, @patches, from, to)
}

pub type Run {
  pub readonly seed: Int,
  pub readonly frame: Int = 0,
  pub readonly grid: Grid,
  pub readonly change: Change? = none,  // The starting frame has none.
  visits: List<Visit>,                  // The groups that are under way, outermost first.
  rng: random.Rng,
}
  claim @frame >= 0 and (@change is none) == (@frame == 0)
  claim if @change is some(change) { change.explains(@grid.cells) }
  claim are_nested(@visits, @frame, @grid)
  // Nothing changes the seed, the edges, the locks or what the locked cells hold.
  claim every method { @seed == old @seed and @grid.has_same_setup(old @grid) }

pub spec fn Run.follows(self, earlier: Run) -> Bool {
  @frame == earlier.frame + 1 and @change is some(change) and change.turns(earlier.grid, @grid)
}

pub spec fn Run.is_same_frame(self, other: Run) -> Bool {
  @frame == other.frame and @grid == other.grid and @change == other.change
}

// How far a group has got.
type Visit {
  group: Frozen<Group>,
  round: Int = 0,
  round_start: Int = 0,      // The frame at which this round began.
  waiting: List<Step> = [],  // The rest of this round, with the next step last.
}
  // `repeat 10` has at most 10 rounds.
  claim @round >= 0 and if @group.kind is :repeat(some(rounds)) { @round <= rounds }
  claim every step in @waiting { @group.steps.has(step) }

// It's a `repeat` with no count, and something in it matches.
spec fn Visit.must_go_on(self, grid: Grid) -> Bool {
  @group.kind == :repeat(none) and @group.has_match(grid)
}

// It hasn't changed anything yet, and something in it matches.
spec fn Visit.owes_frame(self, frame: Int, grid: Grid) -> Bool {
  (@round == 0 or @is_idle(frame)) and @group.has_match(grid)
}

pub fn Run.new(program: Program, seed: Int) -> Run uses nothing {
  claim result.seed == seed and result.frame == 0 and result.grid == program.grid
  claim result.visits is [visit] and visit.group.steps == program.steps and visit.round == 0

  top = Group { kind: :repeat(1), steps: program.steps }
  Run { seed, grid: program.grid, visits: [Visit { group: Frozen.of(top) }], rng: random.new(seed) }
}

// Moves to the next frame. If the program has ended, it stays on the last one and returns false.
pub fn Run.advance(edit self) -> Bool uses nothing {
  claim if result { @follows(old self) } else { @is_same_frame(old self) }

  // While something matches in a `repeat` that's under way, it makes the next frame and goes on.
  claim every depth, visit in old @visits {
    if visit.must_go_on(old @grid) { result and @visits.get(depth)?.group == visit.group }
  }

  // A program doesn't finish at its start while one of its rules matches.
  claim if (old @visits).first() is some(top) and top.owes_frame(old @frame, old @grid) { result }

  // A frame's rule is inside every group that's under way. The outermost is the whole program.
  claim if result and @change is some(change) {
    @visits.first()?.group == (old @visits).first()?.group
      and @visits.size > 0
      and every visit in @visits { visit.group.holds(change.rule.value) }
  }

  // It never goes round and round without making a frame.
  claim terminates

  loop {
    invariant are_nested(@visits, @frame, @grid)
    invariant @visits.is_empty() or @visits.first()?.group == (old @visits).first()?.group
    invariant every depth, visit in old @visits {
      if visit.must_go_on(@grid) { @visits.get(depth)?.group == visit.group }
    }

    invariant if (old @visits).first() is some(top) and top.owes_frame(@frame, @grid) {
      @visits.first() is some(now) and now.owes_frame(@frame, @grid)
    }

    decreases @visits.sum(visit => visit.work_left(@frame))

    edit visit = @visits.last() else return false
    match visit.next_step(@frame, edit @rng) {
      none => @leave_group()
      some(:group(group)) => @visits.push(Visit { group })
      some(:rule(rule)) => if try_rule(rule, edit @grid, edit @rng) is some(change) {
        proof outer_groups_hold(@visits, rule.value, 0)
        @frame += 1
        @change = change
        return true
      }
    }
  }
}

// The next frame, or none if the program has ended.
pub fn Run.next(self) -> Run? {
  claim if result is some(next) { next.follows(self) and next.seed == @seed }

  var next = self
  if next.advance() { next } else { none }
}

// Where a run is after this many more frames. Nothing but the run itself decides that.
pub spec fn Run.later(self, frames: Int) -> Run? {
  if frames <= 0 { return self }
  earlier = @later(frames - 1) else return none
  if earlier.next() returns some(next) { return next }
  none
}

// This is the one frame with its number that `start` leads to.
pub spec fn Run.comes_from(self, start: Run) -> Bool { identical(start.later(@frame), some(self)) }

fn Run.leave_group(edit self) {
  // A group that repeats goes on until nothing in it matches, or it has had all of its rounds.
  // `first` and `random` don't give up while something in them matches.
  proved require @visits.last() is some(visit) and visit.may_end(@frame, @grid)
  claim @is_same_frame(old self) and @visits == (old @visits)[..old @visits.size - 1]

  _ = @visits.pop()
}

// Nothing in it matches, or else it has changed something and has no more rounds.
spec fn Visit.may_end(self, frame: Int, grid: Grid) -> Bool {
  if @round == 0 { return false }
  if not @group.has_match(grid) { return true }
  frame > @round_start and match @group.kind {
    :repeat(rounds) => rounds == @round
    :first | :random => true
  }
}

fn try_rule(rule: Frozen<Rule>, edit grid: Grid, edit rng: random.Rng) -> Change? {
  claim (result is none) == not matching.has_match(rule.value, old grid)
  claim grid.has_same_setup(old grid)
  claim if result is some(change) {
    change.rule == rule and change.turns(old grid, grid) and change.explains(grid.cells)
  } else {
    grid == old grid
  }

  previous = grid.cells
  patches = rewrite.apply(rule.value, edit grid, edit rng)
  if patches.is_empty() { none } else { Change { rule, patches, previous } }
}

// Returns none when the group is done.
fn Visit.next_step(edit self, frame: Int, edit rng: random.Rng) -> Step? {
  proved require @round_start <= frame
  claim @group == old @group and @round > 0 and old @round_start <= @round_start <= frame
  claim if old @round == 0 { @round_start == frame }
  claim if result is some(step) { @group.steps.has(step) }

  claim if result is some(step) {
    @work_left(frame) + work(step) <= (old self).work_left(frame)
  }

  // A round hands out its steps one at a time. There are only new ones in a round that's counted,
  // and a `repeat` neither begins the next round nor ends while it has some left.
  claim if @round == old @round {
    old @waiting == if result is some(step) { @waiting + [step] } else { @waiting }
  } else {
    @round == old @round + 1 and (old @round == 0 or (old @waiting).is_empty())
  }

  claim if result is none and @group.kind is :repeat(_) { @waiting.is_empty() }

  // An idle round keeps each step until it's returned.
  claim every step in @group.steps {
    if @is_idle(frame) and (not (old self).is_idle(frame) or (old @waiting).has(step)) {
      @waiting.has(step) or result == step
    }
  }

  claim if result is none {
    if @is_idle(frame) {
      @waiting.is_empty()
    } else {
      if @group.kind is :repeat(rounds) { rounds == @round }
    }
  }

  if @round == 0 { @begin_round(frame, edit rng) }

  has_changed = frame > @round_start
  match @group.kind {
    :repeat(rounds) => if @waiting.is_empty() and has_changed and rounds != @round {
      @begin_round(frame, edit rng)
    }
    :first | :random => if has_changed { return none }
  }

  @waiting.pop()
}

fn Visit.begin_round(edit self, frame: Int, edit rng: random.Rng) {
  proved require if @group.kind is :repeat(some(rounds)) { @round < rounds }
  claim @group == old @group and @round == old @round + 1 and @round_start == frame
  claim is_permutation(@waiting, @group.steps)

  @round += 1
  @round_start = frame
  @waiting = @group.steps.reversed()
  if @group.kind is :random { rng.shuffle(edit @waiting) }
}
