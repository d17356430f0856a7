import ../parse { expect_mistake, parse }
import ../rule { Drawing, Mode, Symmetry }
import ../sketches { sketch_pair }

// Any tree of rules and groups, to be written out as a program.
type Plan =
  | rule(Mode, Symmetry, Spelling)
  | group(GroupKind, Plan, List<Plan>)  // A group holds at least one step.

data Spelling { is_reversed: Bool, has_commas: Bool }

// Adds the plan's lines, and returns the step that they should be read as.
fn Plan.write(self, indent: Str, edit lines: List<Text>) -> Step {
  match self {
    :rule(mode, symmetry, spelling) => {
      var words: List<Text> = [if mode == :once { "once" } else { "everywhere" }]
      if symmetry.rotates { words.push("rotate") }
      if symmetry.mirrors { words.push("mirror") }
      if spelling.is_reversed { words.reverse() }

      // This pair looks different in all eight facings.
      drawing = Drawing { pair: sketch_pair("ab cd > ef gh"), line: lines.size + 2 }
      name = "number {lines.size}"
      options = words.join(if spelling.has_commas { "," } else { " " })
      lines += ["{indent}rule {name}: {options}", "{indent} ab -> ef", "{indent} cd gh"]
      :rule(Frozen.of(Rule(name, mode, symmetry, [drawing], Names {})))
    }
    :group(kind, first, rest) => {
      lines.push(match kind {
        :repeat(none) => "{indent}repeat"
        :repeat(some(rounds)) => "{indent}repeat {rounds}"
        :first => "{indent}first"
        :random => "{indent}random"
      })

      var steps: List<Step> = [first.write("{indent} ", edit lines)]
      for plan in rest { steps.push(plan.write("{indent} ", edit lines)) }
      :group(Frozen.of(Group { kind, steps }))
    }
  }
}

test "any rules and groups are read as they were written" (plans: List<Plan>) {
  var lines: List<Text> = ["grid", " a"], steps = List<Step>()
  for plan in plans { steps.push(plan.write("", edit lines)) }
  expect parse(lines.join("\n")).steps == steps
}

fn count_facings(options: Str) -> Int {
  parse("grid\n a\nrule r: {options}\n ab -> xx\n cd xx").rules()[0].variants.size
}

test count_facings {
  "once"                 => 1
  "once, mirror"         => 2
  "once, rotate"         => 4
  "once, rotate, rotate" => 4
  "once, rotate, mirror" => 8
}

test "mistakes in a group" {
  expect_mistake("repeet", 1, "don't know 'repeet'")
  expect_mistake("repeat", 1, "needs rules")
  expect_mistake(
    each("repeat 0", "repeat -1", "repeat x", "repeat 99999999999999999999"),
    1,
    "can't repeat",
  )
  expect_mistake("random 2", 1, "line of its own")
  expect_mistake("first\n lock a", 2, "inside a group")
}

test "mistakes in a rule" {
  expect_mistake(each("rule", "rule r once", "rule : once"), 1, "name and a colon")
  expect_mistake(each("rule r:", "rule r: once everywhere"), 1, "either")
  expect_mistake("rule r: once rotat", 1, "don't know 'rotat'")
  expect_mistake("rule r: once", 1, "needs a picture")
  expect_mistake("rule r: once\n a->b", 2, "side by side")
  expect_mistake("rule r: once\n {each("->", "a b ->", "-> a b")}", 2, "side by side")
  expect_mistake("rule r: once\n a b", 2, "put '->'")
  expect_mistake("rule r: once\n a -> b\n c -> d", 3, "leave a blank line")
  expect_mistake("rule r: once\n a -> bb", 2, "after picture is 2 wide")
  expect_mistake("rule r: once\n a -> b\n c dd", 3, "this row is 2 wide")
}

test "a name in an after picture has to be in the same pair's before picture" {
  expect_mistake("let G H = o\nrule r: once\n G -> .\n . G\n . H\n . H", 5, "the name 'H' isn't")
  expect_mistake("let G = o\nrule r: once\n G -> .\n\n o -> G", 5, "the name 'G' isn't")
  expect_mistake("first\n rule r: once\n  ? -> X\nlet X = any", 3, "the name 'X' isn't")
}
