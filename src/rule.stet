// A rule: pairs of before and after pictures, and the different ways that they may face.
import ./picture { Picture }

pub type Mode =
  | once        // Replaces one match, chosen at random.
  | everywhere  // Replaces matches in a random order, skipping any that would write a cell twice.

pub data Symmetry { rotates: Bool = false, mirrors: Bool = false }

pub table Turn | label: Str? {
  upright      | none
  right        | "turned right"
  half         | "turned halfway"
  left         | "turned left"
}

// A picture is mirrored first, and then turned.
pub data Facing { is_mirrored: Bool, turn: Turn }

pub data Pair { before: Picture, after: Picture } where before.is_same_size(after)

// A pair as it's drawn, starting on this line of the program.
pub data Drawing { pair: Pair, line: Int }

// A drawing that faces one particular way. Each variant gets one chance at each place on the grid.
pub data Variant { pair: Pair, line: Int, facing: Facing }

pub type Rule {
  pub readonly name: Text,
  pub readonly mode: Mode,
  pub readonly variants: List<Variant>,
}
  // A symmetric pattern gets no extra chances from its identical rotations.
  claim are_all_different(@variants)

pub spec fn are_all_different(variants: [Variant]) -> Bool {
  every j in 0..variants.size, i in 0..j { variants[i].pair != variants[j].pair }
}

pub fn Rule.new(name: Str, mode: Mode, symmetry: Symmetry, drawings: [Drawing]) -> Rule {
  var candidates = List<Variant>()
  for drawing in drawings {
    for facing in symmetry.facings() {
      candidates.push(Variant { pair: drawing.pair.facing(facing), line: drawing.line, facing })
    }
  }

  Rule { name, mode, variants: without_repeats(candidates) }
}

// Keeps the first of each set of identical pairs.
fn without_repeats(candidates: [Variant]) -> List<Variant> {
  claim are_all_different(result)
  claim every candidate in candidates {
    any kept in result { kept.pair == candidate.pair }
  }

  claim every kept in result { candidates.has(kept) }

  var variants = List<Variant>()
  for candidate in candidates {
    if not variants.any(kept => kept.pair == candidate.pair) { variants.push(candidate) }
  }

  variants
}

fn Symmetry.facings(self) -> List<Facing> {
  var facings = List<Facing>()
  for is_mirrored in [false, true] {
    for turn in Turn.all {
      if (@mirrors or not is_mirrored) and (@rotates or turn == :upright) {
        facings.push(Facing { is_mirrored, turn })
      }
    }
  }

  facings
}

fn Pair.facing(self, facing: Facing) -> Pair {
  start = if facing.is_mirrored { @mirrored() } else { self }
  match facing.turn {
    :upright => start
    :right => start.turned()
    :half => start.turned().turned()
    :left => start.turned().turned().turned()
  }
}

fn Pair.turned(self) -> Pair { Pair { before: @before.turned(), after: @after.turned() } }

fn Pair.mirrored(self) -> Pair {
  Pair { before: @before.mirrored(), after: @after.mirrored() }
}
