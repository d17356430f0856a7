// Runs a program one frame at a time. A Run is a plain value, so a copy of it resumes from the same
// frame, and a program that never ends can still be watched.
import random
import ./grid { Grid }
import ./matching { Patch }
import ./picture { Picture }
import ./program { Group, Program, Step }
import ./rewrite
import ./rule { Rule }

// How a frame was made from the one before.
pub data Change { rule: Frozen<Rule>, patches: List<Patch>, previous: Picture }

// Each of these cells that changed was written by one of the patches.
pub spec fn Change.explains(self, cells: Picture) -> Bool {
  rewrite.explains(@rule.value, @patches, @previous, cells)
}

pub type Run {
  pub readonly seed: Int,
  pub readonly frame: Int = 0,
  pub readonly grid: Grid,
  pub readonly change: Change? = none,  // The starting frame has none.
  visits: List<Visit>,                  // The groups that are under way, outermost first.
  rng: random.Rng,
}
  claim @frame >= 0 and (@change is none) == (@frame == 0)
  claim if @change is some(change) { change.explains(@grid.cells) }
  // Nothing changes the seed, the locks or what the locked cells hold.
  claim every method {
    @seed == old @seed and @grid.start == old @grid.start and @grid.locks == old @grid.locks
  }

// This is the frame after that one. It looks different, and its change says just how it was made:
// by one application of one rule.
pub spec fn Run.follows(self, earlier: Run) -> Bool {
  @frame == earlier.frame + 1
    and @grid.cells != earlier.grid.cells
    and @change is some(change)
    and change.previous == earlier.grid.cells
    and rewrite.is_application(change.rule.value, change.patches, earlier.grid, @grid)
}

pub spec fn Run.is_same_frame(self, other: Run) -> Bool {
  @frame == other.frame and @grid == other.grid and @change == other.change
}

// How far a group has got.
type Visit {
  group: Frozen<Group>,
  round: Int = 0,
  round_start: Int = 0,      // The frame at which this round began.
  waiting: List<Step> = [],  // The rest of this round, with the next step last.
}

pub fn Run.new(program: Program, seed: Int) -> Run uses nothing {
  claim result.seed == seed and result.frame == 0 and result.grid == program.grid

  top = Group { kind: :repeat(1), steps: program.steps }
  Run { seed, grid: program.grid, visits: [Visit { group: Frozen.of(top) }], rng: random.new(seed) }
}

// Moves to the next frame. If the program has ended, it stays on the last one and returns false.
pub fn Run.advance(edit self) -> Bool uses nothing {
  claim if result { @follows(old self) } else { @is_same_frame(old self) }

  loop {
    invariant @is_same_frame(old self) and @seed == old @seed

    edit visit = @visits.last() else return false
    match visit.next_step(@frame, edit @rng) {
      none => _ = @visits.pop()
      some(:group(group)) => @visits.push(Visit { group })
      some(:rule(rule)) => if @try_rule(rule) { return true }
    }
  }
}

fn Run.try_rule(edit self, rule: Frozen<Rule>) -> Bool {
  claim if result { @follows(old self) } else { @is_same_frame(old self) }

  previous = @grid.cells
  patches = rewrite.apply(rule.value, edit @grid, edit @rng)
  if patches.is_empty() { return false }

  @frame += 1
  @change = Change { rule, patches, previous }
  true
}

// Returns none when the group is done.
fn Visit.next_step(edit self, frame: Int, edit rng: random.Rng) -> Step? {
  if @round == 0 { @begin_round(frame, edit rng) }

  has_changed = frame > @round_start
  match @group.kind {
    :repeat(rounds) => if @waiting.is_empty() and has_changed and rounds != @round {
      @begin_round(frame, edit rng)
    }
    :first | :random => if has_changed { return none }
  }

  @waiting.pop()
}

fn Visit.begin_round(edit self, frame: Int, edit rng: random.Rng) {
  @round += 1
  @round_start = frame
  @waiting = @group.steps.reversed()
  if @group.kind is :random { rng.shuffle(edit @waiting) }
}
