import ./names { Names }
import ./program { GroupKind }
import ./rule { Drawing, Symmetry }
import ./sketches { sketch_pair, sketch_rule, unlocked }

fn rule_step(pairs: Str) -> Step { :rule(Frozen.of(sketch_rule(:everywhere, pairs))) }

fn group_step(kind: GroupKind, take steps: List<Step>) -> Step {
  :group(Frozen.of(Group { kind, steps }))
}

const frame_limit = 30

// The frames after the start, for a grid of one row.
fn frames(start: Str, take steps: List<Step>, seed: Int = 1) -> List<Text> {
  var run = Run(Program { grid: unlocked(start), steps }, seed), rows = List<Text>()
  while run.frame < frame_limit and run.advance() { rows.push(run.grid.cells.lines()[0]) }
  rows
}

test "repeat goes on until nothing matches, or for its rounds" {
  walk = rule_step("o. > .o")
  expect frames("o...", [walk]) == [".o.."]
  expect frames("o...", [group_step(:repeat(none), [walk])]) == [".o..", "..o.", "...o"]
  expect frames("o...", [group_step(:repeat(2), [walk])]) == [".o..", "..o."]
}

test "first only reaches a later step when the earlier ones are stuck" {
  choice = group_step(:first, [rule_step("o. > .o"), rule_step("o > x")])
  expect frames("o..", [group_step(:repeat(none), [choice])]) == [".o.", "..o", "..x"]
}

test "random chooses evenly among the steps that can do something" {
  choice = group_step(:random, [rule_step("a > b"), rule_step("z > y"), rule_step("a > c")])
  var counts = Map<List<Text>, Int>()
  for seed in 0..1000 { counts.increment(frames("a", [choice], seed)) }
  expect counts.keys().sorted() == [["b"], ["c"]]
  expect counts.values().all(count => 450 <= count <= 550)
}

test "random chooses again in each round, and a group in it has one chance however large it is" {
  large = group_step(:first, [rule_step("z > y"), rule_step("o. > co"), rule_step("o. > do")])
  choice = group_step(:random, [rule_step("o. > bo"), large])
  var counts = Map<Text, Int>()
  for seed in 0..1000 {
    counts.increment(frames("o..", [group_step(:repeat(none), [choice])], seed).join(" "))
  }

  expect counts.keys().sorted() == ["bo. bbo", "bo. bco", "co. cbo", "co. cco"]
  expect counts.values().all(count => 200 <= count <= 300)
}

// A model of groups, by plain recursion. Its rules replace one letter everywhere, so its only luck
// is in `random`. Each rule is named for its place in the tree, as in "0.2.1.".
type Letter = a | b | c
type FewRounds = Int where 1 <= it <= 3

type Plan =
  | swap(Letter, Letter)
  | repeat(FewRounds?, List<Plan>)
  | first(List<Plan>)
  | random(List<Plan>)

data Frame { rule: Text, row: Text }

// Adds the plan's frames to the history, and says whether there were any. It only looks at the real
// frames to learn which step a `random` chose.
fn Plan.follow(self, name: Str, real: [Frame], edit history: List<Frame>) -> Bool {
  size_before = history.size
  match self {
    :swap(from, to) => {
      row = history[size_before - 1].row.replace(from.name, to.name)
      if row != history[size_before - 1].row and size_before <= frame_limit {
        history.push(Frame { rule: name, row })
      }
    }
    :first(plans) => for index, plan in plans {
      if plan.follow("{name}{index}.", real, edit history) { break }
    }
    :random(plans) => {
      chosen = real.get(size_before)?.rule else ""
      order = List
        .filled_by(plans.size, index => index)
        .sorted_by(index => not chosen.starts_with("{name}{index}."))
      for index in order {
        if plans[index].follow("{name}{index}.", real, edit history) { break }
      }
    }
    :repeat(rounds, plans) => for _ in 0..(rounds else Int.max_value()) {
      var has_changed = false
      for index, plan in plans {
        if plan.follow("{name}{index}.", real, edit history) { has_changed = true }
      }

      if not has_changed { break }
    }
  }

  history.size > size_before
}

fn Plan.step(self, name: Str) -> Step {
  match self {
    :swap(from, to) => {
      drawing = Drawing { pair: sketch_pair("{from.name} > {to.name}"), line: 1 }
      :rule(Frozen.of(Rule(name, :everywhere, Symmetry {}, [drawing], Names {})))
    }
    :first(plans) => group_step(:first, steps_of(plans, name))
    :random(plans) => group_step(:random, steps_of(plans, name))
    :repeat(rounds, plans) => group_step(:repeat(rounds), steps_of(plans, name))
  }
}

fn steps_of(plans: [Plan], name: Str) -> List<Step> {
  List.filled_by(plans.size, index => plans[index].step("{name}{index}."))
}

fn expect_model_agrees(plans: [Plan], seed: Int) {
  start = Frame { rule: "", row: "abca" }
  var run = Run(Program { grid: unlocked(start.row), steps: steps_of(plans, "") }, seed)
  var real: List<Frame> = [start], history: List<Frame> = [start]
  while run.frame < frame_limit and run.advance() {
    change = run.change else panic("a later frame has a change")
    real.push(Frame { rule: change.rule.name, row: run.grid.cells.lines()[0] })
  }

  for index, plan in plans { _ = plan.follow("{index}.", real, edit history) }
  expect real == history
}

test "nested groups agree with a recursive model" (plans: List<Plan>, seed: Int) {
  expect_model_agrees(plans, seed)
}

fn each_group(plans: List<Plan>) -> List<Plan> {
  [:repeat(none, plans), :repeat(2, plans), :first(plans), :random(plans)]
}

// Generated trees are often soon stuck. These rules feed each other, so every level has work to do.
test "every nesting of three busy groups agrees with the model" {
  for inner in each_group([:swap(:a, :b), :swap(:b, :c)]) {
    for middle in each_group([:swap(:c, :b), inner]) {
      for outer in each_group([middle, :swap(:c, :a), :swap(:b, :a)]) {
        for seed in 1..4 { expect_model_agrees([outer, :swap(:a, :c)], seed) }
      }
    }
  }
}
