// Reads a rule's first line, such as `rule dig: once, rotate`. It takes plain text, so that it can
// also tell whether a comment would be such a line.
import ../rule { Mode, Symmetry }
import ./keywords { after_first_word }
import ./outline { Mistake }

pub data RuleLine { name: Text, mode: Mode, symmetry: Symmetry }

// The word is one of those after the colon on this rule's line.
spec fn says(text: Str, word: Str) -> Bool {
  (after_first_word(text) else "").cut(':').1 is some(options)
    and options.replace(",", " ").words().list().has(word)
}

pub spec fn gives_options(text: Str, mode: Mode, symmetry: Symmetry) -> Bool {
  symmetry.rotates == says(text, "rotate")
    and symmetry.mirrors == says(text, "mirror")
    and (mode == :once) == says(text, "once")
    and (mode == :everywhere) == says(text, "everywhere")
}

pub fn parse_rule_line(text: Str, line: Int) -> RuleLine {
  claim if succeeds { gives_options(text, result.mode, result.symmetry) }

  (name, options) = (after_first_word(text) else "").cut(':')
  if name.is_blank() or options is not some(words) {
    fail Mistake { line, message: "a rule begins with a name and a colon, as in 'rule fall: once'" }
  }

  var modes = List<Mode>(), symmetry = Symmetry {}
  spaced = words.replace(",", " ")
  listed = spaced.words().list()
  for at, word in listed {
    invariant symmetry.rotates == listed[..at].has("rotate")
    invariant symmetry.mirrors == listed[..at].has("mirror")
    invariant modes.has(:once) == listed[..at].has("once")
    invariant modes.has(:everywhere) == listed[..at].has("everywhere")

    match word {
      "once" => modes.push(:once)
      "everywhere" => modes.push(:everywhere)
      "rotate" => symmetry.rotates = true
      "mirror" => symmetry.mirrors = true
      else => fail Mistake {
        line,
        message: "I don't know '{word}'. A rule can say once, everywhere, rotate and mirror",
      }
    }
  }

  [mode] = modes
    else fail Mistake { line, message: "after the colon, say either 'once' or 'everywhere'" }
  RuleLine { name: name.trim(), mode, symmetry }
}
