// Reads a program's `let` lines. They hold for the whole program, so they're read before the rest.
import unicode
import ./names { Meaning, Name, Names }
import ./outline { Block, Mistake }
import ./picture { Picture, wildcard }

const forms = "'let G = o * %', 'let W = not . ~' or 'let X Y = any'"

pub fn parse_lets(blocks: [Block]) -> Names {
  var names = Names {}
  for block in blocks {
    (symbols, meaning) = parse_let(block)
    for symbol in symbols {
      if names.get(symbol) is some(earlier) {
        fail block.mistake(
          "the name '{symbol}' was already given on line {earlier.line}. Give it just once, or choose another name"
        )
      }

      names.all.push(Name { symbol, meaning, line: block.line })
    }
  }

  for name in names.all {
    if name.meaning.listed.first_where(symbol => names.has(symbol)) is some(listed) {
      fail Mistake {
        line: name.line,
        message: "'{listed}' is a name, so it can't be in a list. List its characters, or choose another name",
      }
    }
  }

  names
}

// The names on this line, and what they stand for.
fn parse_let(block: Block) -> (List<Char>, Frozen<Meaning>) {
  if not block.children.is_empty() {
    fail block.mistake(
      "'let' has nothing under it. Write it on one line, and don't indent the next"
    )
  }

  words = block.text.words().list()
  if words.find("=") is not some(equals) or equals < 2 {
    fail block.mistake("write the names and then '=', with spaces between, as in {forms}")
  }

  symbols = parse_symbols(block, words[1..equals])
  meaning = match words[equals + 1..] {
    [] | ["not"] => fail block.mistake("list at least one character, as in {forms}")
    ["any"] => Meaning(true, [])
    ["not", ..] => Meaning(true, parse_symbols(block, words[equals + 2..]))
    listed => Meaning(false, parse_symbols(block, listed))
  }

  (symbols, Frozen.of(meaning))
}

fn parse_symbols(block: Block, words: [Str]) -> List<Char> {
  var symbols = List<Char>()
  for word in words {
    [symbol] = word.char_list() else fail block.mistake(
      "'{word}' isn't one character. Put only spaces between characters, as in {forms}"
    )
    if symbol == wildcard {
      fail block.mistake(
        "'{wildcard}' can't be a name or be in a list. Choose another character, or write 'let X = any' for anything"
      )
    }

    if unicode.char_width(symbol) != 1 {
      fail block.mistake("'{symbol}' isn't one cell wide. Choose another character")
    }

    symbols.push(symbol)
  }

  symbols
}

pub fn expect_no_names(start: Picture, names: Names) {
  claim succeeds == every name in names.all, row in start.rows { not row.has(name.symbol) }

  if names.all.first_where(name => start.rows.any(row => row.has(name.symbol))) is some(name) {
    fail Mistake {
      line: name.line,
      message: "'{name.symbol}' is in the starting grid, so it can't be a name. Choose another name",
    }
  }
}
