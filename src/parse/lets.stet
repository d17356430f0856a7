// Reads a program's `let` lines. They hold for the whole program, so they're read before the rest.
import unicode
import ../names { Meaning, Name, Names }
import ./outline { Block, Line, Mistake }
import ../picture { Picture, wildcard }

const forms = "'let G = o * %', 'let W = not . ~' or 'let X Y = any'"

// One of these words is this character.
spec fn spells(words: [Str], symbol: Char) -> Bool {
  any word in words { word.char_list() == [symbol] }
}

// The words after a `let` line's `=` give this meaning.
spec fn says(words: [Str], meaning: Meaning) -> Bool {
  first = words.first() else return false
  if words.size == 1 and first == "any" { return meaning.is_negated and meaning.listed.is_empty() }
  meaning.is_negated == (first == "not") and every symbol: Char {
    meaning.listed.has(symbol) == spells(if first == "not" { words[1..] } else { words }, symbol)
  }
}

// The line has this name before its `=`.
spec fn has_name(block: Block, symbol: Char) -> Bool {
  opaque

  words = block.line.text.words().list()
  words.find("=") is some(equals) and equals >= 1 and spells(words[1..equals], symbol)
}

spec fn has_meaning(block: Block, meaning: Meaning) -> Bool {
  opaque

  words = block.line.text.words().list()
  words.find("=") is some(equals) and says(words[equals + 1..], meaning)
}

pub fn parse_lets(blocks: [Block]) -> Names {
  // Each name is given once, and means what its `let` says.
  claim if succeeds {
    every j in 0..result.all.size, i in 0..j { result.all[i].symbol != result.all[j].symbol }
      and every name in result.all {
        any block in blocks {
          block.line.number == name.line
            and has_name(block, name.symbol)
            and has_meaning(block, name.meaning.value)
        }
      }
  }

  // None is left out.
  claim if succeeds {
    every block in blocks, symbol: Char {
      if has_name(block, symbol) { result.has(symbol) }
    }
  }

  var names = Names {}
  for block in blocks {
    (symbols, meaning) = parse_let(block)
    for symbol in symbols {
      if names.get(symbol) is some(earlier) {
        fail block.line.mistake(
          "the name '{symbol}' was already given on line {earlier.line}. Give it just once, or choose another name"
        )
      }

      names.all.push(Name { symbol, meaning, line: block.line.number })
    }
  }

  for name in names.all {
    if name.meaning.listed.first_where(symbol => names.has(symbol)) is some(listed) {
      fail Mistake {
        line: name.line,
        message: "'{listed}' is a name, so it can't be in a list. List its characters, or choose another name",
      }
    }
  }

  names
}

// The names on this line, and what they stand for.
fn parse_let(block: Block) -> (List<Char>, Frozen<Meaning>) {
  claim if succeeds {
    has_meaning(block, result.1.value)
      and every symbol: Char { result.0.has(symbol) == has_name(block, symbol) }
  }

  if not block.children.is_empty() {
    fail block.line.mistake(
      "'let' has nothing under it. Write it on one line, and don't indent the next"
    )
  }

  words = block.line.text.words().list()
  if words.find("=") is not some(equals) or equals < 2 {
    fail block.line.mistake("write the names and then '=', with spaces between, as in {forms}")
  }

  symbols = parse_symbols(block.line, words[1..equals])
  meaning = match words[equals + 1..] {
    [] | ["not"] => fail block.line.mistake("list at least one character, as in {forms}")
    ["any"] => Meaning(true, [])
    ["not", ..] => Meaning(true, parse_symbols(block.line, words[equals + 2..]))
    listed => Meaning(false, parse_symbols(block.line, listed))
  }

  (symbols, Frozen.of(meaning))
}

fn parse_symbols(line: Line, words: [Str]) -> List<Char> {
  claim if succeeds {
    every symbol: Char { result.has(symbol) == spells(words, symbol) }
  }

  var symbols = List<Char>()
  for word in words {
    [symbol] = word.char_list() else fail line.mistake(
      "'{word}' isn't one character. Put only spaces between characters, as in {forms}"
    )
    if symbol == wildcard {
      fail line.mistake(
        "'{wildcard}' can't be a name or be in a list. Choose another character, or write 'let X = any' for anything"
      )
    }

    if unicode.char_width(symbol) != 1 {
      fail line.mistake("'{symbol}' isn't one cell wide. Choose another character")
    }

    symbols.push(symbol)
  }

  symbols
}

pub fn expect_no_names(start: Picture, names: Names) {
  claim succeeds == names.are_absent_from(start)

  if names.all.first_where(name => start.rows.any(row => row.has(name.symbol))) is some(name) {
    fail Mistake {
      line: name.line,
      message: "'{name.symbol}' is in the starting grid, so it can't be a name. Choose another name",
    }
  }
}
