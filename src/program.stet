// A whole program: a starting grid, and a tree of groups with rules at its leaves.
import ./grid { Grid }
import ./matching
import ./names { Meaning, Names }
import ./rule { Rule }

pub data Program {
  grid: Grid,
  names: Names = Names {},
  steps: List<Step>,
  colors: List<Coloring> = [],
}

pub type Color = red | green | yellow | blue | magenta | cyan

// A name may stand for nearly every character, so colors aren't kept for each one.
pub data Coloring { meaning: Frozen<Meaning>, color: Color }

// The later color wins.
pub fn Program.color_of(self, symbol: Char) -> Color? {
  @colors.last_where(coloring => coloring.meaning.allows(symbol))?.color
}

pub type Step = rule(Frozen<Rule>) | group(Frozen<Group>)

pub data Group { kind: GroupKind, steps: List<Step> }

pub type Rounds = Int where it >= 1

pub type GroupKind =
  // Runs its steps in order, until a whole round changes nothing or none are left.
  | repeat(Rounds?)
  | first   // Tries its steps in order, until one changes something.
  | random  // Like `first`, in a random order.

// The rule is this step, or is somewhere inside it.
pub spec fn Step.holds(self, rule: Rule) -> Bool {
  match self {
    :rule(own) => own.value == rule
    :group(group) => any step in group.steps { step.holds(rule) }
  }
}

pub spec fn Group.holds(self, rule: Rule) -> Bool {
  any step in @steps { step.holds(rule) }
}

// Every rule in this step was read with these names.
pub spec fn Step.knows(self, names: Names) -> Bool {
  match self {
    :rule(rule) => rule.names == names
    :group(group) => every step in group.steps { step.knows(names) }
  }
}

// Some rule in this step matches somewhere.
pub spec fn Step.has_match(self, grid: Grid) -> Bool {
  match self {
    :rule(rule) => matching.has_match(rule.value, grid)
    :group(group) => any step in group.steps { step.has_match(grid) }
  }
}

pub spec fn Group.has_match(self, grid: Grid) -> Bool {
  any step in @steps { step.has_match(grid) }
}

// In the order that they're written.
pub fn Program.rules(self) -> List<Frozen<Rule>> { rules_in(@steps) }

fn rules_in(steps: [Step]) -> List<Frozen<Rule>> {
  var rules = List<Frozen<Rule>>()
  for step in steps {
    match step {
      :rule(rule) => rules.push(rule)
      :group(group) => rules += rules_in(group.steps)
    }
  }

  rules
}
