// Reads rules, and the groups that hold them.
import ../names { Names }
import ../program { Group, GroupKind, Rounds, Step }
import ../rule { Rule }
import ./blame { rows_under }
import ./keywords
import ./outline { Block, Line }
import ./pairs { parse_drawings }
import ./rule_line { RuleLine, gives_options, parse_rule_line }

pub fn parse_step(block: Block, names: Names) -> Step {
  claim if succeeds { result.knows(names) }

  // A rule or a group is of the kind that its first word names.
  claim if succeeds {
    match result {
      :rule(_) => block.line.keyword() == :rule
      :group(group) => match group.kind {
        :repeat(_) => block.line.keyword() == :repeat
        :first => block.line.keyword() == :first
        :random => block.line.keyword() == :random
      }
    }
  }

  match block.line.keyword() {
    some(:rule) => :rule(Frozen.of(parse_rule(block, names)))
    some(:repeat) => parse_group(block, :repeat(parse_rounds(block.line)), names)
    some(:first) => parse_group(block, :first, names)
    some(:random) => parse_group(block, :random, names)
    some(:grid | :wrap | :let | :lock | :color) => fail block.line.mistake(
      "'{block.line.first_word()}' can't be inside a group. Move it to the left edge"
    )
    none => fail block.line.mistake(
      "I don't know '{block.line.first_word()}'. Begin with {keywords.choices()}, or indent the line if it's part of a picture"
    )
  }
}

fn parse_group(block: Block, kind: GroupKind, names: Names) -> Step {
  claim if succeeds {
    result is :group(group) and group.kind == kind and group.steps.size == block.children.size
  }

  claim if succeeds { result.knows(names) }

  if kind is not :repeat(_) { block.line.expect_keyword_alone() }
  if block.children.is_empty() {
    fail block.line.mistake("'{block.line.first_word()}' needs rules or groups under it, indented")
  }

  blame.expect_no_split_rules(block.children)
  var steps = List<Step>()
  for child in block.children { steps.push(parse_step(child, names)) }
  :group(Frozen.of(Group { kind, steps }))
}

fn parse_rounds(line: Line) -> Rounds? {
  word = try line.after_keyword()
  if word.to_int() is some(number) and Rounds.of(number) is some(rounds) { return rounds }
  fail line.mistake(
    "I can't repeat '{word}' times. Write 'repeat' alone, or with a count such as 'repeat 10'"
  )
}

fn parse_rule(block: Block, names: Names) -> Rule {
  // A rule turns just when it says `rotate`, and mirrors just when it says `mirror`.
  claim if succeeds {
    any Rule.new(_, mode, symmetry, _, _) returned made {
      made == result and gives_options(block.line.text, mode, symmetry)
    }
  }

  RuleLine { name, mode, symmetry } = parse_rule_line(block.line.text, block.line.number)
  Rule(name, mode, symmetry, parse_drawings(rows_under(block), names), names)
}
