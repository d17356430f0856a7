import ./rule { Mode, Symmetry }
import ./sketches { sketch, sketch_rule, unlocked }

// How often each grid results from applying the rule, over 1,200 seeds.
fn outcomes(rule: Rule, start: Str, wraps: Bool = false) -> Map<Text, Int> {
  var counts = Map<Text, Int>()
  for seed in 0..1200 {
    var grid = unlocked(start, wraps), rng = random.new(seed)
    _ = apply(rule, edit grid, edit rng)
    counts.increment(grid.cells.lines().join(" "))
  }

  counts
}

fn everywhere(pairs: Str, start: Str, wraps: Bool = false) -> List<Text> {
  outcomes(sketch_rule(:everywhere, pairs), start, wraps).keys().sorted()
}

test "replacements made together don't see each other's work" {
  expect everywhere("o. > .o", "o..o..") == [".o..o."]
  expect everywhere("a > b, b > a", "aab") == ["bba"]
}

test "two grains never fall into the same cell" {
  expect everywhere("o. > .o, .o > o.", "o.o") == [".oo", "oo."]
}

test "replacements may share a wildcard's cell, but not one that they redraw" {
  expect everywhere("o. > ?x, .o > x?", ".o.") == ["xox"]
  expect everywhere("o. > ox, .o > xo", ".o.") == [".ox", "xo."]
  expect everywhere("aa > b?", "aaaa") == ["bbba"]
}

test "a wildcard doesn't protect its cell from another replacement" {
  expect everywhere("ab > x?, b > y", "ab") == ["xy"]
}

test "two replacements can't both redraw a locked cell" {
  var grid = Grid(sketch(".#."), sketch(".x.")), rng = random.new(each(0..8))
  _ = apply(sketch_rule(:everywhere, "#. > #o, .# > o#"), edit grid, edit rng)
  expect grid.cells == sketch("o#.") or grid.cells == sketch(".#o")
}

test "a name writes what its own patch matched, in the grid as it was" {
  expect everywhere("GT > TG", "o~*.") == ["~o.*"]
  expect everywhere("X? > ?X", "abcd") == ["aabc"]
}

test "a name that's drawn over its own character is still a write" {
  expect everywhere("G. > GG, .G > GG", ".*.") == ["**.", ".**"]
}

test "a symmetric pattern is chosen no more often than a lopsided one" {
  rule = sketch_rule(:once, "a > x, bc > yy, dd > zz", Symmetry { rotates: true, mirrors: true })
  counts = outcomes(rule, "abcdd")
  expect counts.keys().sorted() == ["abczz", "ayydd", "xbcdd"]
  expect counts.values().all(count => 350 <= count <= 450)
}

test "a pattern whose names trade places is chosen no more often than a lopsided one" {
  rule = sketch_rule(:once, "GH > HG, bc > yy", Symmetry { rotates: true, mirrors: true })
  counts = outcomes(rule, "o*bc")
  expect counts.keys().sorted() == ["*obc", "o*yy"]
  expect counts.values().all(count => 540 <= count <= 660)
}

test "a symmetric pattern wins no more than its share of collisions" {
  // All three want the middle cell. They look the same in eight, four and two of their facings.
  rule =
    sketch_rule(:everywhere, ". > x, a.a > ?y?, b. > ?z", Symmetry { rotates: true, mirrors: true })
  counts = outcomes(rule, "#b# a.a")
  expect counts.keys().sorted() == ["#b# axa", "#b# aya", "#b# aza"]
  expect counts.values().all(count => 350 <= count <= 450)
}

test "each of many matches has the same chance, wherever it is and however it faces" {
  counts = outcomes(sketch_rule(:once, ".. > xx", Symmetry { rotates: true }), "... ... ...")
  expect counts.size == 12
  expect counts.values().all(count => 70 <= count <= 130)
}

test "a patch that runs over an edge is drawn on both sides" {
  expect everywhere("GT > TG", "~#*", wraps: true) == ["*#~"]
  expect everywhere("X? > ?X", "abcd", wraps: true) == ["dabc"]
}

test "two grains never fall into the same cell from either side of an edge" {
  expect everywhere("o. > .o, .o > o.", ".o#o", wraps: true) == ["o.#o", "oo#."]
}

test "a match that runs over an edge has the same chance as any other" {
  rule = sketch_rule(:once, ".. > xx", Symmetry { rotates: true })
  counts = outcomes(rule, "... ... ...", wraps: true)
  expect counts.size == 18
  expect counts.values().all(count => 43 <= count <= 91)
}

test "a match that runs over an edge wins its share of collisions" {
  counts = outcomes(sketch_rule(:everywhere, ".. > ab"), "...", wraps: true)
  expect counts.keys().sorted() == [".ab", "ab.", "b.a"]
  expect counts.values().all(count => 350 <= count <= 450)
}

test "a picture that would come round onto its own cells draws nothing" {
  expect everywhere(each("aba > xyx", "aba > xy?", "aba > ?yx"), "ab", wraps: true) == ["ab"]
}

test "a picture that's too wide takes no chance from one that isn't" {
  counts =
    outcomes(sketch_rule(each(Mode.once, Mode.everywhere), "aba > xyz, a > c"), "ab", wraps: true)
  expect counts.keys() == ["cb"]
}
