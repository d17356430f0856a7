// A rule: pairs of before and after pictures, and the different ways that they may face.
part proofs/rule

import ./names { Names }
import ./pattern { Pattern }
import ./picture { Picture }

pub type Mode =
  | once        // Replaces one match, chosen at random.
  | everywhere  // Replaces matches in a random order, skipping any that would write a cell twice.

pub data Symmetry { rotates: Bool = false, mirrors: Bool = false }

pub table Turn | label: Str? {
  upright      | none
  right        | "turned right"
  half         | "turned halfway"
  left         | "turned left"
}

// A picture is mirrored first, and then turned.
pub data Facing { is_mirrored: Bool, turn: Turn }

pub data Pair { before: Picture, after: Picture } where before.is_same_size(after)

// A pair as it's drawn, starting on this line of the program.
pub data Drawing { pair: Pair, line: Int }

// A drawing that faces one particular way. Each variant gets one chance at each place on the grid.
pub data Variant { pair: Pair, pattern: Pattern, line: Int, facing: Facing }

pub type Rule {
  pub readonly name: Text,
  pub readonly mode: Mode,
  pub readonly names: Names,
  pub readonly variants: List<Variant>,
}
  claim every variant in @variants { variant.is_ready(@names) }
  // A symmetric pattern gets no extra chances from its identical rotations.
  claim are_all_different(@variants, @names)

// Its pattern is its pair, with these names looked up.
pub spec fn Variant.is_ready(self, names: Names) -> Bool {
  opaque

  @pattern.is_for(@pair.before, @pair.after, names)
}

pub spec fn are_all_different(variants: [Variant], names: Names) -> Bool {
  every j in 0..variants.size, i in 0..j {
    not variants[i].pair.is_identical(variants[j].pair, names)
  }
}

// Renaming one for one, in both pictures, turns this pair into the other. So two of its cells are
// alike just when they are in the other, and each has the same plain character or the same meaning.
pub spec fn Pair.is_identical(self, other: Pair, names: Names) -> Bool {
  opaque

  @before.is_same_size(other.before)
    and every row in 0..@before.height(), column in 0..@before.width {
      is_renamed(@before.at(row, column), other.before.at(row, column), self, other, names)
        and is_renamed(@after.at(row, column), other.after.at(row, column), self, other, names)
    }
}

// `from` is to the first pair what `to` is to the second.
spec fn is_renamed(from: Char, to: Char, first: Pair, second: Pair, names: Names) -> Bool {
  if not (names.has(from) or names.has(to)) { return from == to }
  names.get(from)?.meaning == names.get(to)?.meaning
    and first.before.is_same_size(second.before)
    and every row in 0..first.before.height(), column in 0..first.before.width {
      (first.before.at(row, column) == from) == (second.before.at(row, column) == to)
    }
}

pub spec fn Symmetry.asks_for(self, facing: Facing) -> Bool {
  if facing.is_mirrored and not @mirrors { return false }
  facing.turn == :upright or @rotates
}

// `seen` is what `drawn` looks like when it faces this way. This says where each cell comes from,
// without the code that turns and mirrors.
spec fn looks_like(seen: Picture, drawn: Picture, facing: Facing) -> Bool {
  (height, width) = (seen.height(), seen.width)
  is_sideways = facing.turn is :right | :left
  (drawn.height(), drawn.width) == (if is_sideways { (width, height) } else { (height, width) })
    and every row in 0..height, column in 0..width {
      (down, across) = match facing.turn {
        :upright => (row, column)
        :right => (width - 1 - column, row)
        :half => (height - 1 - row, width - 1 - column)
        :left => (column, height - 1 - row)
      }

      seen.at(row, column)
        == drawn.at(down, if facing.is_mirrored { drawn.width - 1 - across } else { across })
    }
}

pub spec fn Pair.is_view_of(self, drawn: Pair, facing: Facing) -> Bool {
  looks_like(@before, drawn.before, facing) and looks_like(@after, drawn.after, facing)
}

pub fn Rule.new(
  name: Str,
  mode: Mode,
  symmetry: Symmetry,
  drawings: [Drawing],
  names: Names,
) -> Rule {
  claim result.name == name and result.mode == mode and result.names == names

  // It holds each drawing in every facing that was asked for, or a pair that's identical to that.
  claim every drawing in drawings, facing: Facing {
    if symmetry.asks_for(facing) {
      any variant in result.variants, view: Pair {
        view.is_view_of(drawing.pair, facing) and variant.pair.is_identical(view, names)
      }
    }
  }

  // It holds nothing else, and each variant has the line and the facing that it says it has.
  claim every variant in result.variants {
    symmetry.asks_for(variant.facing) and any drawing in drawings {
      variant.line == drawing.line and variant.pair.is_view_of(drawing.pair, variant.facing)
    }
  }

  var candidates = List<Variant>()
  for drawing in drawings {
    for facing in symmetry.facings() {
      pair = drawing.pair.facing(facing)
      pattern = Pattern(pair.before, pair.after, names)
      candidates.push(Variant { pair, pattern, line: drawing.line, facing })
    }
  }

  prove every drawing in drawings, facing: Facing {
    if symmetry.asks_for(facing) {
      any candidate in candidates { candidate.pair.is_view_of(drawing.pair, facing) }
    }
  }

  Rule { name, mode, names, variants: without_repeats(candidates, proof_only(names)) }
}

// Keeps the first of each set of identical pairs.
fn without_repeats(take candidates: List<Variant>, names: ProofOnly<Names>) -> List<Variant> {
  proved require every candidate in candidates { candidate.is_ready(names) }
  claim are_all_different(result, names)
  claim every candidate in old candidates {
    any kept in result { kept.pair.is_identical(candidate.pair, names) }
  }

  claim every kept in result { (old candidates).has(kept) }

  prove every a in candidates, b in candidates {
    (a.pattern == b.pattern) == a.pair.is_identical(b.pair, names)
  } by {
    patterns_tell_identity(a, b, names)
  }

  var variants = List<Variant>()
  for candidate in take candidates {
    if not variants.any(kept => kept.pattern == candidate.pattern) { variants.push(candidate) }
  }

  variants
}

fn Symmetry.facings(self) -> List<Facing> {
  claim every facing: Facing { result.has(facing) == @asks_for(facing) }

  var facings = List<Facing>()
  for is_mirrored in [false, true] {
    for turn in Turn.all {
      if (@mirrors or not is_mirrored) and (@rotates or turn == :upright) {
        facings.push(Facing { is_mirrored, turn })
      }
    }
  }

  facings
}

fn Pair.facing(self, facing: Facing) -> Pair {
  claim result.is_view_of(self, facing)

  start = if facing.is_mirrored { @mirrored() } else { self }
  match facing.turn {
    :upright => start
    :right => start.turned()
    :half => start.turned().turned()
    :left => start.turned().turned().turned()
  }
}

fn Pair.turned(self) -> Pair { Pair { before: @before.turned(), after: @after.turned() } }

fn Pair.mirrored(self) -> Pair {
  Pair { before: @before.mirrored(), after: @after.mirrored() }
}
