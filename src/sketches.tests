// Short ways for tests to write pictures, with a space between rows, as in "ab cd".
import ./picture { Picture }

pub fn sketch(rows: Str) -> Picture {
  Picture.of(rows.words().map(row => row.char_list())) else panic("a sketch is a rectangle")
}
