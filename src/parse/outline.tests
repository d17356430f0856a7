fn shape(blocks: [Block]) -> Text {
  blocks.map(block => "{block.line.text}({shape(block.children)})").join(" ")
}

test "lines nest by spaces or by tabs" {
  expect shape(read_blocks("a\n  b\n     c\n  d\ne")) == "a(b(c()) d()) e()"
  expect shape(read_blocks("\u{feff}a\r\n\tb \t c\r\n\t\td\r\n")) == "a(b c(d()))"
  expect read_blocks("").is_empty()
}

test "a comment line is kept with the next line of code, and doesn't count as blank" {
  blocks = read_blocks("a ; note\n   ; note\nb\n\n; note\nc")
  expect shape(blocks) == "a() b() c()"
  expect blocks.map(block => (block.line.number, block.line.blank_above))
    == [(1, none), (3, none), (6, some(4))]
  expect blocks.map(block => block.line.comments_above)
    == [[], [Comment { number: 2, text: "note" }], [Comment { number: 5, text: "note" }]]
}

test "a line has to line up with an earlier one" {
  expect read_blocks("a\n    b\n  c") fails Stray { line: Line { number: 3, .. }, .. }
  expect read_blocks("a\n\tb\n    c") fails Stray { line: Line { number: 3, .. }, .. }
  expect read_blocks("  a\nb") fails Stray { line: Line { number: 2, .. }, .. }
}

test "accents are joined to their letters, and invisible characters are refused" {
  expect shape(read_blocks("n\u{303}")) == "ñ()"
  expect read_blocks(each("a\u{1b}b", "a\u{a0}b", "a\u{200b}b")) fails Mistake { line: 1, .. }
}
