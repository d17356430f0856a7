import ./sketches { sketch }

test "a picture is a rectangle with at least one cell" {
  expect Picture.of([]) is none
  expect Picture.of([[]]) is none
  expect Picture.of([['a', 'b'], ['c']]) is none
  expect sketch("añ █d").lines() == ["añ", "█d"]
}

test "a turn is clockwise, and a mirror swaps left and right" {
  expect sketch("abc def").turned() == sketch("da eb fc")
  expect sketch("abc def").mirrored() == sketch("cba fed")
}

test "four turns or two mirrors bring a picture back" {
  drawn = sketch(each("a", "ab", "a b", "abc def"))
  expect drawn.turned().turned().turned().turned() == drawn
  expect drawn.mirrored().mirrored() == drawn
}

test "a character is found at its first place" {
  expect sketch("abc cdd").find('c') == Place { row: 0, column: 2 }
  expect sketch("abc cdd").find('d') == Place { row: 1, column: 1 }
  expect sketch("abc cdd").find('e') is none
}
