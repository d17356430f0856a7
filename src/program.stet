// A whole program: a starting grid, and a tree of groups with rules at its leaves.
import ./grid { Grid }
import ./rule { Rule }

pub data Program { grid: Grid, steps: List<Step>, colors: Map<Char, Color> = Map() }

pub type Color = red | green | yellow | blue | magenta | cyan

pub type Step = rule(Frozen<Rule>) | group(Frozen<Group>)

pub data Group { kind: GroupKind, steps: List<Step> }

pub type Rounds = Int where it >= 1

pub type GroupKind =
  // Runs its steps in order, until a whole round changes nothing or none are left.
  | repeat(Rounds?)
  | first   // Tries its steps in order, until one changes something.
  | random  // Like `first`, in a random order.

// In the order that they're written.
pub fn Program.rules(self) -> List<Frozen<Rule>> { rules_in(@steps) }

fn rules_in(steps: [Step]) -> List<Frozen<Rule>> {
  var rules = List<Frozen<Rule>>()
  for step in steps {
    match step {
      :rule(rule) => rules.push(rule)
      :group(group) => rules += rules_in(group.steps)
    }
  }

  rules
}
