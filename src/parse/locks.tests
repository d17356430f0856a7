import ../parse { parse }
import ../sketches { sketch }

fn locks_of(lock_lines: Str) -> Picture { parse("grid\n #Eñ\n .x#\n{lock_lines}").grid.locks.value }

test "a lock covers each character that it lists, and no other" {
  expect locks_of("") == sketch("... ...")
  expect locks_of(each("lock # E", "lock E #", "lock #E", "lock #\tE #")) == sketch("xx. ..x")
  expect locks_of("lock # E ñ") == sketch("xxx ..x")

  // In a list, x and . are characters like any other.
  expect locks_of("lock x") == sketch("... .x.")
  expect locks_of("lock .") == sketch("... x..")
}

test "locks add up, and a later one frees nothing" {
  expect locks_of("lock #\nlock E") == sketch("xx. ..x")
  expect locks_of("lock E\nlock\n ...\n x..\nlock\n ..x\n ...") == sketch(".xx x..")
  expect parse("lock a\ngrid\n ab").grid.locks.value == sketch("x.")
}

test "a lock covers each character of a name" {
  expect locks_of("lock G\nlet G = # ñ @") == sketch("x.x ..x")
  expect locks_of("let W = not # .\nlock W") == sketch(".xx .x.")
  expect locks_of("let X = any\nlock X") == sketch("xxx xxx")
  expect locks_of("let G = ñ\nlet H = E\n{each("lock G .", "lock .G")}") == sketch("..x x..")
}

test "a lock's picture has no names in it" {
  expect parse("grid\n ab\nlet x = b\nlet . = a\nlock\n x.").grid.locks.value == sketch("x.")
}
