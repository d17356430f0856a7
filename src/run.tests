import ./program { GroupKind }
import ./sketches { sketch_rule, unlocked }

fn rule_step(pairs: Str) -> Step { :rule(Frozen.of(sketch_rule(:everywhere, pairs))) }

fn group_step(kind: GroupKind, take steps: List<Step>) -> Step {
  :group(Frozen.of(Group { kind, steps }))
}

const frame_limit = 30

// The frames after the start, for a grid of one row.
fn frames(start: Str, take steps: List<Step>, seed: Int = 1) -> List<Text> {
  var run = Run(Program { grid: unlocked(start), steps }, seed), rows = List<Text>()
  while run.frame < frame_limit and run.advance() { rows.push(run.grid.cells.lines()[0]) }
  rows
}

test "repeat goes on until nothing matches, or for its rounds" {
  walk = rule_step("o. > .o")
  expect frames("o...", [walk]) == [".o.."]
  expect frames("o...", [group_step(:repeat(none), [walk])]) == [".o..", "..o.", "...o"]
  expect frames("o...", [group_step(:repeat(2), [walk])]) == [".o..", "..o."]
}

test "first only reaches a later step when the earlier ones are stuck" {
  choice = group_step(:first, [rule_step("o. > .o"), rule_step("o > x")])
  expect frames("o..", [group_step(:repeat(none), [choice])]) == [".o.", "..o", "..x"]
}

test "random chooses evenly among the steps that can do something" {
  choice = group_step(:random, [rule_step("a > b"), rule_step("z > y"), rule_step("a > c")])
  var counts = Map<List<Text>, Int>()
  for seed in 0..1000 { counts.increment(frames("a", [choice], seed)) }
  expect counts.keys().sorted() == [["b"], ["c"]]
  expect counts.values().all(count => 450 <= count <= 550)
}

// A model of groups, by plain recursion. Its rules replace one letter everywhere, so it needs no
// seed.
type Letter = a | b | c
type FewRounds = Int where 1 <= it <= 3
type Plan = swap(Letter, Letter) | repeat(FewRounds?, List<Plan>) | first(List<Plan>)

// Adds the plan's frames to the history, and says whether there were any.
fn Plan.follow(self, edit history: List<Text>) -> Bool {
  size_before = history.size
  match self {
    :swap(from, to) => {
      next = history[size_before - 1].replace(from.name, to.name)
      if next != history[size_before - 1] and size_before <= frame_limit { history.push(next) }
    }
    :first(plans) => for plan in plans {
      if plan.follow(edit history) { break }
    }
    :repeat(rounds, plans) => for _ in 0..(rounds else Int.max_value()) {
      var has_changed = false
      for plan in plans {
        if plan.follow(edit history) { has_changed = true }
      }

      if not has_changed { break }
    }
  }

  history.size > size_before
}

fn Plan.step(self) -> Step {
  match self {
    :swap(from, to) => rule_step("{from.name} > {to.name}")
    :first(plans) => group_step(:first, plans.map(plan => plan.step()))
    :repeat(rounds, plans) => group_step(:repeat(rounds), plans.map(plan => plan.step()))
  }
}

test "nested groups agree with a recursive model" (plans: List<Plan>) {
  var history: List<Text> = ["abca"]
  for plan in plans { _ = plan.follow(edit history) }
  expect frames("abca", plans.map(plan => plan.step())) == history[1..]
}
