// Reads a `color` line.
import ../names { Names }
import ../program { Color, Coloring }
import ./outline { Block }

pub fn parse_color(block: Block, names: Names) -> List<Coloring> {
  (name, listed) = (block.line.after_keyword() else "").cut(' ')
  if not block.children.is_empty() or listed is not some(symbols) {
    fail block.line.mistake("write a color and its characters on one line, as in 'color yellow o'")
  }

  color = Color.from_name(name) else {
    choices = Color.all.map(choice => choice.name).join(", ")
    fail block.line.mistake("I don't know the color '{name}'. Choose from {choices}")
  }

  symbols.replace(" ", "").chars.map(symbol => Coloring { meaning: names.resolve(symbol), color })
}
